import system { FakeEnv, FakeLog, FakeStdout }

// Returns the exit code, and what was printed.
fn run(arguments: List<Text>) -> (u8, Text) {
  var stdout = FakeStdout.new()
  code = with Env = FakeEnv { arguments }, Console = edit stdout, Log = FakeLog.new() { main() }
  (code, stdout.out.utf8_lossy())
}

test "the examples end with a block that doesn't fit" {
  (code, printed) = run([])
  expect code == 1
  expect printed == """
    A is 2x2
         1    -2
         3     4
    ans is 1x1
        -1
    ans is 3x4
         1    -2     1     3
         3     4    -2     4
         0  1/10   1/5  3/10
    line 1, column 5: this 1x3 block can't go below the 2x2 block at line 1, column 2: their widths differ
    [A; 1:3]
     ~  ^^^

    """
}

const only_a_name = "only a name can be given a value\n"

test "an element can't be given a value" {
  expect run(["A=[1 2]", "A(1)=5", "A(1)"]) == (1, "A is 1x2\n     1     2\n{only_a_name}")
}

test "nor can anything else but a name, whatever the value is" {
  expect run([each("=5", "2=5", "a b=5", "2=1/0")]) == (1, only_a_name)
}

test "a name may have spaces around it" {
  expect run([" x_1 = 5", "x_1*2"]) == (0, "x_1 is 1x1\n     5\nans is 1x1\n    10\n")
}

test "ans is the last value that was given no other name" {
  expect run(["ans=3", "2*ans", "ans+1"])
    == (0, "ans is 1x1\n     3\nans is 1x1\n     6\nans is 1x1\n     7\n")
}

test "what follows the first = is a text of its own" {
  expect run(["A=B=1"])
    == (1, "line 1, column 2: this character isn't part of the notation\nB=1\n ^\n")
  expect run(["A = ...\n[1 2]"])
    == (1, "line 1, column 1: rows can't be left out with ...\n...\n^^^\n")
}

const fragments: List<Text> = [
  "", "A", "x_", "1", "end", "eye", " ", "\t", "\n", "(", ")", "(1)", "'", "-", ".", "...", "é",
]

fn is_spelled_as_name(word: Str) -> Bool {
  word.get(0) is some(first)
    and not first.is_digit()
    and word.bytes.all(byte => byte.is_letter() or byte.is_digit() or byte == '_')
}

test "just the names can be given a value, and each then has it" {
  first = each(fragments)
  for target in fragments.flat_map(second => fragments.map(third => "{first}{second}{third}")) {
    name = target.trim()
    (code, printed) = run(["A=7", "{target}=5", target])
    after_a = printed.trim_prefix("A is 1x1\n     7\n")
    if is_spelled_as_name(name) {
      expect code == 0 and after_a == "{name} is 1x1\n     5\nans is 1x1\n     5\n"
    } else {
      expect code == 1 and after_a == only_a_name
    }
  }
}
