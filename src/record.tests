import ./decision { Name }
import ./samples { Crowd, Sample, ann_and_bo, layout_decision, record_of, scored }
import ./score { Score }

test "a record reopens as it was saved" (
  sample: Sample,
  rows: [[Score; 2]; 3],
  name: Name,
  notes: Text,
) {
  var decision = scored(sample.decision(), rows.map(row => row.map(given => given)))
  decision.title = name
  _ = decision.rename_design(0, name) catch :taken {}
  expect parse(record_of(decision, notes)) == Record { decision, notes }
}

test "everyone's answers reopen as they were saved" (crowd: Crowd, name: Name, notes: Text) {
  var decision = crowd.decision()
  _ = decision.rename_person(0, name) catch :taken {}
  expect parse(record_of(decision, notes)) == Record { decision, notes }
}

test "with nobody named, the data is written and read as it was before there were people" {
  encoded = `{"title":"Which layout?",`
    + `"criteria":[{"name":"C0","against":[]},{"name":"C1","against":["1/3"]}],`
    + `"designs":[{"name":"D0","scores":[{"low":4,"high":4},{"low":7,"high":9}]},`
    + `{"name":"D1","scores":[{"low":7,"high":7},{"low":5,"high":5}]}]}`
  expect record_of(layout_decision()).ends_with("\n```scorecard\n{encoded}\n```\n")
  expect parse("\n```scorecard\n{encoded}\n```\n") == Record { decision: layout_decision() }
}

test "a record with Windows line ends reopens" {
  expect parse(record_of(layout_decision()).replace("\n", "\r\n"))
    == Record { decision: layout_decision() }
}

test "notes begin after one line end, and keep their own" {
  (line_end, notes) = (each("\n", "\r\n", "\r"), each("a\r\nb\rc\n", "\r\na", "\ra"))
  text = record_of(layout_decision()).replace("\n", line_end) + notes
  expect parse(text) == Record { decision: layout_decision(), notes }
}

test "an empty file has no record yet, and any other file is refused" {
  expect parse("") is none
  expect parse("# Shopping list\n") fails :not_a_record
  expect parse(record_of(layout_decision()).trim_suffix("```\n")) fails :not_a_record
}

test "data that breaks a rule is refused" {
  (good, bad) = each(
    (`"against":[]`, `"against":[null]`),
    (`"1/3"`, `"2/3"`),
    (`"1/3"`, `"1/0"`),
    (`"low":7,"high":9`, `"low":9,"high":7`),
    (`"scores":[`, `"scores":[null,`),
    (`"name":"D0"`, `"name":"\u001b"`),
    (`"title"`, `"heading"`),
  )

  expect parse(record_of(layout_decision()).replace(good, bad)) fails :damaged(_)
}

test "people's data that breaks a rule is refused" {
  (good, bad) = each(
    (`"people":["Ann","Bo"]`, `"people":["Ann"]`),
    (`"people":["Ann","Bo"]`, `"people":["Ann","Bo","Cy"]`),
    (`"people":["Ann","Bo"]`, `"people":["Ann"," "]`),
    (`"criteria":["Clarity",`, `"criteria":[`),
    (`"designs":["Tabs",`, `"designs":[`),
    (`"against":[[],`, `"against":[[null],`),
    (`"scores":[[`, `"scores":[[null,`),
    (`"stet_version":2`, `"stet_version":3`),
  )

  expect parse(record_of(ann_and_bo())) == Record { decision: ann_and_bo() }
  expect parse(record_of(ann_and_bo()).replace(good, bad)) fails :damaged(_)
}
