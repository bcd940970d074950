expect median([7.0]) == 7.0
expect median([9.0, 1.0, 2.0]) == 2.0
expect median([4.0, 1.0, 1000.0, 2.0]) == 3.0
expect median([F64.max_value(), F64.max_value()]) == F64.max_value()
expect median([F64.from_bits(1), F64.from_bits(1)]) == F64.from_bits(1)

expect spread([5.0, 5.0, 5.0]) == 0.0
expect spread([9.0, 10.0, 10.0, 11.0, 1000.0]) == 1.4826
