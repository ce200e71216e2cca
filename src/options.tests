fn expect_same_as_cli(words: [Str]) {
  if read_plain(words) is some(found) { expect cli.parse<Options>("derby", words) == found }
}

test "an ordinary command line is read without std/cli" {
  line = each(
    "-o 2,1",
    "stumble:1 --order 3,1,2 --seed 7 --view live --tick 0s duel:2,1 --underside",
    "-o 1,2 -s 1 -v motors -t 40ms -u -o 2,1 -s 2 -v commentary",
    "-p -o 2,1",
    "-o 2,1 --places win-by:3",
  )
  words = line.split(' ').list()
  expect read_plain(words) is not none
  expect_same_as_cli(words)
}

const names: [Str; 16] = [
  "-o", "--order", "-s", "--seed", "-v", "--view", "-t", "--tick", "-u", "--underside", "--", "-",
  "-p", "--places", "--help", "photo-finish",
]

const values: [Str; 32] = [
  "", " ", "0", "007", "+7", "-7", " 7", "1_0", "0x1", "9223372036854775807", "9223372036854775808",
  "2,1", " 1, 2", "1,1", "live", "LIVE", "mot", "0s", "-0s", "1.5s", "065535s", "40ms", "4mms",
  "ms", "+1s", "1m 5s", "PT1S", "1ns", "999999y", "stumble:2", "stumble:9", "-u",
]

test "whatever it reads, std/cli reads in the same way" {
  for name in names {
    for value in values {
      expect_same_as_cli(["-o", "1,2", name, value])
      expect_same_as_cli([name, value, "-o", "1,2", "-u", "-u"])
      expect_same_as_cli([value, name])
    }
  }
}
