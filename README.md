# shadow

Fits an asteroid's outline to the light records of an occultation.
