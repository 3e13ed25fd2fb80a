expect plus_or_minus(41.2345, 0.312) == "41.23 ± 0.31"
expect plus_or_minus(412.6, 31.2) == "413 ± 31"
expect plus_or_minus(0.41234, 0.0031) == "0.4123 ± 0.0031"
