import server/scenarios
import ../school { passage, School, with_server }

with scenarios

test "a proofreader gets a whole chapter to emboss, with its revision" {
  with_server(() => {
    school = School.open([(1, 2)])
    path = "{school.book}/chapters/1/proof"
    _ = school.submit(1, [passage("A cat.", "⠠⠁ ⠉⠁⠞⠲")])
    expect school.proofreader.get(path).text_at("error") == "incomplete"

    _ = school.submit(2, [])
    proof_copy = school.proofreader.get(path)
    rule = "-".repeat(38)
    expect proof_copy.body.starts_with("{rule}#A\r\n,A CAT4\r\n{rule}#B\r\n")
    expect proof_copy.header("chapter-revision") == "2"
    expect school.proofreader.get("{path}?encoding=unicode").contains("⠠⠁\u{2800}⠉⠁⠞⠲")
  })
}
