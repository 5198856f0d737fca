// Text that's pasted from other programs, and could be taken for another matrix.

import ./helpers { literal_of, refusal_of }

const need_brackets = "rows need brackets around them"

test "rows without brackets are refused at the first sign that starts one" {
  expect refusal_of(each("1\n-2\n-3", "1 -2\n-3 -4", "[1 2]\n-[3 4]", "1\n- 2"), with_place: true)
    == "<-> line 2, column 1: {need_brackets}"
  expect refusal_of("1/0\n+2", with_place: true) == "<+> line 2, column 1: {need_brackets}"
  expect refusal_of("12.5\r\n\r\n  -3.25", with_place: true)
    == "<-> line 3, column 3: {need_brackets}"
  expect refusal_of("1 ...\n\n-2", with_place: true) == "<-> line 3, column 1: {need_brackets}"
}

test "any other line break ends a row in brackets, and is a space elsewhere" {
  expect literal_of("[1\n-2\n-3]") == "[1; -2; -3]"
  expect literal_of(each("(1\n-2)", "1 ...\n-2", "1 -\n2", "\n-1\n", "1 -2")) == "[-1]"
  expect literal_of("1 *\n-2") == "[-2]"
  expect literal_of("1\n*2") == "[2]"
  expect literal_of("A(end\n-1)") == "[3]"
}

test "such a sign takes its turn with misplaced values and deep nesting" {
  deep = "{"(".repeat(65)}1{")".repeat(65)}"
  expect refusal_of("1\n-{each("2\n3", "", "[2", deep)}", with_place: true)
    == "<-> line 2, column 1: {need_brackets}"
  expect refusal_of("1\n2\n-3", with_place: true)
    == "<2> line 2, column 1: expected an operator or the end of the text"
  expect refusal_of("{deep}\n-2", with_place: true)
    == "<(> line 1, column 65: brackets and parentheses can't nest more than 64 deep"
}

const left_out = "rows can't be left out with ..."

test "a line of just dots is refused, wherever it is" {
  expect refusal_of("[1\n2\n...\n10]", with_place: true) == "<...> line 3, column 1: {left_out}"
  expect refusal_of("[[1 2 3]\n [4 5 6]\n ...\n [7 8 9]]", with_place: true)
    == "<...> line 3, column 2: {left_out}"
  expect refusal_of("[1 2 ...\r\n\t... \r\n3]", with_place: true)
    == "<...> line 2, column 2: {left_out}"
  expect refusal_of(each("...\n1", "..."), with_place: true) == "<...> line 1, column 1: {left_out}"
  expect refusal_of(each("[1 2]\n...", "(1/0\n...\n)"), with_place: true)
    == "<...> line 2, column 1: {left_out}"
  expect refusal_of("1\n-2\n...\n-10", with_place: true) == "<...> line 3, column 1: {left_out}"
}

const stray = "this character isn't part of the notation"

test "the first stray character or line of dots is reported ahead of signs and deep nesting" {
  expect refusal_of("1\n-2 $", with_place: true) == "<$> line 2, column 4: {stray}"
  expect refusal_of("$\n...", with_place: true) == "<$> line 1, column 1: {stray}"
  expect refusal_of("...\n$", with_place: true) == "<...> line 1, column 1: {left_out}"
  expect refusal_of("{"(".repeat(65)}1\n...", with_place: true)
    == "<...> line 2, column 1: {left_out}"
}

test "dots that end a line with something else on it continue that line" {
  expect literal_of(each("[1 2 ...\n 3]", "[1 2 ...\r\n3]")) == "[1 2 3]"
  expect literal_of(each("[...\n1 2]", "[1 2] ...")) == "[1 2]"
  expect literal_of("[1;2;...\n10]") == "[1; 2; 10]"
}

// A carriage return doesn't end a line by itself.
expect refusal_of("[1 2 ...\r3]", with_place: true) == "<\r> line 1, column 9: {stray}"

test "dots that start a longer line are refused for what follows them" {
  expect refusal_of("[1\n... 10]", with_place: true)
    == "<1> line 2, column 5: nothing may follow ... on its line"
  expect refusal_of("[1\n....\n10]", with_place: true)
    == "<.> line 2, column 4: nothing may follow ... on its line"
  expect refusal_of("[1\n...\r10]", with_place: true) == "<\r> line 2, column 4: {stray}"
}

// The text can't settle what was meant, so README.md lists these, with what to type instead.
test "other pasted text is read by the notation" {
  expect literal_of("[1,500; 2,250]") == "[1 500; 2 250]"
  expect literal_of("[1500; 2250]") == "[1500; 2250]"

  expect literal_of("[[1, 2], [3, 4]]") == "[1 2 3 4]"
  expect literal_of("[[1, 2]; [3, 4]]") == "[1 2; 3 4]"

  expect literal_of("[1\t\t3\n4\t5\t]") == "[1 3; 4 5]"
  expect literal_of("[1\t0\t3\n4\t5\t0]") == "[1 0 3; 4 5 0]"

  expect literal_of("1 -2") == "[-1]"
  expect literal_of("[1 -2]") == "[1 -2]"
}
