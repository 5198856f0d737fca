import ./helpers { value_of }

expect value_of(each("[1 2]'", "[1 2].'", "[1 2] '", "(1:2)'", "[1 2]'''")) == "2x1 [[1], [2]]"
expect value_of(each("1:2'", "[1' 2']", "[1 2]''")) == "1x2 [[1, 2]]"
expect value_of("(1:0)'") == "0x1 []"
expect value_of("(1:0) * (1:0)'") == "1x1 [[0]]"
