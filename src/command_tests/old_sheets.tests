// Sheets that earlier versions saved, for tests to put in a folder.
import crc
import server/scenarios
import ../levels { Request }
import ../named_rules { NamedRules }
import ../rules { Visible }
import ../sets { set_of, three_increases }
import ../sheet
import ../squares { square }

// `checksum` is the CRC-32 of the sheet's file.
pub data OldSheet { request: Request, seed: Int, number: Int, visible: Visible, checksum: u32 }

pub fn OldSheet.name(self) -> Text { "{@seed}-{@number.zero_pad(3)}" }

// The options that ask for just this question, if it names no rule but the count's.
pub fn OldSheet.options(self) -> Text {
  named = @request.named.count.map(pattern => "--count {pattern.name}") else ""
  "--seed {@seed} --level {@request.level.name} --from {@number} {named}"
}

// Puts the sheet in the folder "out", and returns it. It's drawn with the choices that its question
// has today, so the checksum also shows that they're the same, and in the same order.
pub fn OldSheet.plant(self) -> Text {
  name = @name()
  svg = sheet.draw(name, @visible, set_of(@request, @seed, @number)[@number - 1].choices)
  expect crc.crc32(0, svg) == @checksum
  scenarios.write_file("out/{name}-question.svg", svg)
  svg
}

const medium = Request { level: :medium }
const hard_turns = Request { level: :hard, named: NamedRules { count: :turn } }

// Every row adds up to 14, which leads to B.
pub const same_totals = OldSheet {
  request: medium,
  seed: 50,
  number: 1,
  visible: square(
    [6, 5, 4, 5, 4, 3, 5, 4],
    :count,
    [2, 5, 7, 6, 1, 7, 4, 4],
    [2, 1, 0, 3, 2, 1, 4, 3],
  ),
  checksum: 0x8eb47a8b,
}

// An overlay whose counts are 3 4 5, 2 3 4 and 4 4. A steady step for each row leads to H.
pub const own_steps = OldSheet {
  request: medium,
  seed: 933,
  number: 1,
  visible: square(
    [3, 4, 5, 4, 5, 6, 3, 4],
    :places,
    [140, 198, 206, 33, 69, 101, 150, 178],
    [2, 3, 4, 1, 2, 3, 0, 1],
  ),
  checksum: 0xf9ec17a4,
}

// An overlay whose counts are 2 2 3, 3 3 4 and 3 3. Going up by 0 and then by 1 leads to H.
pub const same_steps = OldSheet {
  request: medium,
  seed: 1022,
  number: 1,
  visible: square(
    [5, 4, 3, 6, 5, 4, 5, 4],
    :places,
    [66, 192, 194, 140, 134, 142, 388, 70],
    [4, 1, 2, 2, 4, 1, 1, 2],
  ),
  checksum: 0x696b0c5b,
}

// Every column adds up to 12, which leads to the choices with 5 figures.
pub const same_column_totals = OldSheet {
  request: Request { level: :hard },
  seed: 90,
  number: 1,
  visible: square(
    [5, 6, 10, 6, 10, 5, 10, 5],
    :count,
    [6, 6, 5, 5, 2, 2, 1, 4],
    [1, 0, 2, 2, 1, 3, 3, 2],
  ),
  checksum: 0xc2a02108,
}

// The counts are 2 5 7, 2 1 3 and 3 6. In each row, the second plus two leads to C.
pub const second_plus_two = OldSheet {
  request: medium,
  seed: 7,
  number: 1,
  visible: square(
    [4, 5, 6, 3, 4, 5, 3, 4],
    :count,
    [2, 5, 7, 2, 1, 3, 3, 6],
    [1, 2, 3, 2, 3, 4, 0, 1],
  ),
  checksum: 0x511b38c1,
}

// In each column, the first count plus one leads to the choices with 4 figures.
pub const first_plus_one = OldSheet {
  request: medium,
  seed: 7,
  number: 409,
  visible: square(
    [5, 4, 3, 6, 5, 4, 5, 4],
    :count,
    [1, 2, 3, 5, 4, 9, 2, 3],
    [0, 1, 2, 1, 2, 3, 2, 3],
  ),
  checksum: 0x831ed5c3,
}

// In each row, mirroring the first arrangement from left to right leads to E.
pub const first_mirrored = OldSheet {
  request: hard_turns,
  seed: 87,
  number: 18,
  visible: square(
    [0, 4, 12, 4, 12, 0, 12, 0],
    :places,
    [292, 448, 73, 227, 173, 398, 147, 60],
    [2, 3, 4, 1, 2, 3, 0, 1],
  ),
  checksum: 0x34ac9d7c,
}

// In each column, mirroring the second from top to bottom leads to a wrong choice.
pub const second_mirrored = OldSheet {
  request: hard_turns,
  seed: 87,
  number: 330,
  visible: square(
    [5, 4, 3, 6, 5, 4, 5, 4],
    :places,
    [416, 228, 93, 200, 393, 279, 11, 78],
    [1, 4, 0, 0, 1, 4, 4, 0],
  ),
  checksum: 0xd7245d42,
}

// A steady step for each row would end in 5, but the choices have 4 and 6.
pub const step_to_no_choice = OldSheet {
  request: medium,
  seed: 7,
  number: 3,
  visible: square(
    [5, 4, 3, 5, 4, 3, 6, 5],
    :count,
    [1, 2, 3, 2, 4, 6, 1, 3],
    [4, 0, 1, 0, 1, 4, 1, 4],
  ),
  checksum: 0xb7ce4f06,
}

// Both whole rows end in a hexagon, which isn't checked.
pub const same_ends = OldSheet {
  request: medium,
  seed: 7,
  number: 5,
  visible: square(
    [4, 5, 6, 4, 5, 6, 3, 4],
    :count,
    [3, 2, 5, 4, 3, 7, 4, 1],
    [2, 2, 2, 3, 3, 3, 1, 1],
  ),
  checksum: 0x8b12dd4a,
}

// The second count plus one leads to a wrong choice, but the rule is about places.
pub const untried_difference = OldSheet {
  request: medium,
  seed: 7,
  number: 110,
  visible: square(
    [6, 5, 4, 5, 4, 3, 5, 4],
    :places,
    [66, 80, 82, 50, 86, 118, 38, 10],
    [4, 3, 2, 2, 1, 0, 3, 2],
  ),
  checksum: 0xd99bd3a3,
}

// The second count plus two leads to the answer.
pub const difference_to_answer = OldSheet {
  request: medium,
  seed: 7,
  number: 408,
  visible: square(
    [5, 4, 3, 4, 3, 5, 3, 5],
    :count,
    [5, 7, 9, 2, 4, 6, 3, 5],
    [2, 2, 2, 1, 1, 1, 4, 4],
  ),
  checksum: 0x327726cc,
}

// No mirror leads to a wrong choice.
pub const harmless_mirrors = OldSheet {
  request: hard_turns,
  seed: 87,
  number: 329,
  visible: square(
    [4, 10, 12, 10, 12, 4, 12, 4],
    :places,
    [295, 484, 457, 310, 496, 217, 25, 22],
    [0, 1, 2, 1, 2, 3, 2, 3],
  ),
  checksum: 0x1f770aca,
}

// This question and the next had the same square.
pub const earlier_repeat = OldSheet {
  request: three_increases,
  seed: 2445,
  number: 2,
  visible: square(
    [4, 5, 6, 4, 5, 6, 3, 4],
    :count,
    [7, 8, 9, 4, 5, 6, 2, 3],
    [1, 2, 3, 0, 1, 2, 2, 3],
  ),
  checksum: 0x6a8285d3,
}

pub const later_repeat = OldSheet { ..earlier_repeat, number: 3, checksum: 0x4fbdfcc9 }
