// Files with a basket to a line, as other programs write them.
import gzip
import server/scenarios { CommandResult, run_command, write_file }
import ./tool { Scent, header, misplaced_cr, model_result, names_of, refusal, with_tool }

// Some baskets, and how another program wrote them to a file.
data BasketFile {
  baskets: List<List<Scent>>,
  has_mark: Bool,
  has_quotes: Bool,
  has_blanks: Bool,
  has_carriage_returns: Bool,
}

fn BasketFile.text(self) -> Text {
  var text = if @has_mark { "\u{feff}" } else { "" }
  for basket in @baskets {
    fields = basket.map(scent => if @has_quotes { "\"{scent.name}\"" } else { "{scent.name}" })
    text.add(fields.join(if @has_blanks { " , " } else { "," }))
    text.add(if @has_carriage_returns { "\r\n" } else { "\n" })
  }

  text
}

// What a file of baskets may have become by the time that it's read.
type Form = utf16_le | utf16_be | utf32_le | utf32_be | gzipped | zeroed_by_a_crash

fn Form.of(self, text: Str) -> List<u8> {
  codes = text.char_list().map(char => u32(Int(char)))
  match self {
    :utf16_le => codes.flat_map(code => u16(code).le_bytes().list())
    :utf16_be => codes.flat_map(code => u16(code).be_bytes().list())
    :utf32_le => codes.flat_map(code => code.le_bytes().list())
    :utf32_be => codes.flat_map(code => code.be_bytes().list())
    :gzipped => gzip.compress(text)
    :zeroed_by_a_crash => List.filled(text.size, u8(0))
  }
}

fn not_text(line_number: Int) -> CommandResult {
  refusal(1, "line {line_number}: a zero byte means that this isn't plain text, such as UTF-8")
}

test "two files of baskets that each start with a byte-order mark can be joined" with scenarios {
  file = "\u{feff}Rose,Oud\r\nRose,Oud\r\n"
  with_tool(() => {
    expect run_command("-m 4", input: file + file)
      == CommandResult { stdout: header + "Oud,Rose,4,4,4,1.000\nRose,Oud,4,4,4,1.000\n" }
  })
}

test "joined files of baskets give one report, however each was written" (files: List<BasketFile>)
    with scenarios {
  named = names_of(files.flat_map(file => file.baskets))
  with_tool(() => {
    expect run_command("-m 1 --all", input: files.map(file => file.text()).join(""))
      == model_result(named, 1, Scent.all.size)
  })
}

test "a file in UTF-16 is refused" with scenarios {
  var input: List<u8> = [0xff, 0xfe]
  for byte in "Rose,Oud\r\nOud,Rose\r\n".bytes { input.put_le16(byte) }
  with_tool(() => { expect run_command("-m 2", input: input) == not_text(1) })
}

test "a file of baskets that isn't plain text is never counted, even after one that is" (
  plain: BasketFile,
  other: BasketFile,
  form: Form,
) with scenarios {
  input = concat([plain.text(), form.of(other.text() + "rose,oud\n")])
  expected = not_text(input[..input.find_or_end(0)].count(byte => byte == '\n') + 1)
  with_tool(() => { expect run_command("-m 1", input: input) == expected })
}

test "a CR that isn't at the end of a line is refused" with scenarios {
  with_tool(() => {
    expect run_command("-m 1", input: "Rose,Oud,\rIris,Musk,\r") == misplaced_cr(1)
    expect run_command("-m 1", input: "Rose,Oud\nRose,Oud\r \n") == misplaced_cr(2)

    write_file("baskets.csv", "Rose,Oud\nRose,Oud\r\nIris,\"Oud\rNoir\"\nRose,\"Oud\n")
    expect run_command("-m 1 baskets.csv") == misplaced_cr(3)
  })
}

test "a line with a misplaced CR and a zero byte is refused for the zero" with scenarios {
  with_tool(() => {
    expect run_command("-m 1", input: "Rose,Oud\nIris\rO\u{0}u\u{0}d\u{0}\n") == not_text(2)
  })
}

test "CRs may come before an LF, and at the end of the input" with scenarios {
  with_tool(() => {
    expect run_command("-m 2", input: "Rose,Oud\r\r\nRose,Oud\r\nIris\nRose,Oud,Iris\r")
      == CommandResult { stdout: header + "Oud,Rose,3,3,3,1.333\nRose,Oud,3,3,3,1.333\n" }
  })
}

test "wherever a CR is put in a file of baskets, it's refused unless it's at a line's end" (
  file: BasketFile,
) with scenarios {
  set_time_limit(120s)
  text = file.text() + "rose,oud"
  counted = model_result(names_of(file.baskets + [[:rose, :oud]]), 1, Scent.all.size)
  with_tool(() => {
    for at in 0..=text.size by 1 + text.size / 40 {
      (before, after) = (text.bytes[..at], text.bytes[at..])
      ends_line = after.is_empty() or after.starts_with("\n") or after.starts_with("\r\n")
      expected = if ends_line { counted } else { misplaced_cr(before.count(b => b == '\n') + 1) }

      input = concat([before, "\r", after])
      write_file("in", input)
      expect run_command("-m 1 in") == expected
      expect run_command("-m 1", input: input) == expected
    }
  })
}
