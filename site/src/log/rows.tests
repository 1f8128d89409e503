const header = "id,time,account,type,result"

fn accounts_in(text: Str) -> List<(Int, Text?)> {
  var problems = List<Problem>()
  rows = sheet_in(text, edit problems).rows
  expect problems.is_empty()
  rows.map(row => (Int(row.line), row.get(:account)))
}

fn problems_in(text: Str) -> List<Text> {
  var problems = List<Problem>()
  _ = sheet_in(text, edit problems)
  problems.map(problem => "{problem.line}: {problem.message}")
}

test "rows keep their line numbers past blank lines" {
  expect accounts_in("\n{header}\r\na,1,\"Acme, Inc\",t,ok\n\n  \nb,1, zed ,t,ok\nc,1")
    == [(3, "Acme, Inc"), (6, "zed"), (7, none)]
}

test "a spreadsheet's tabs and headings are read" {
  expect accounts_in("Event ID\tTimestamp\tCustomer\tKind\tStatus\na\t1\tacme\tt\tok")
    == [(2, "acme")]
}

test "JSON lines are read, with numbers and nulls" {
  expect accounts_in(`{"account": 42}` + "\n\n" + `{"account": null, "customer": "zed"}`)
    == [(1, "42"), (3, "zed")]
}

test "text that isn't a log says why" {
  expect problems_in("id,when,account,type")
    == ["1: The first line has to name the columns, and it lacks time, result."]
  expect problems_in("{header},plan,Plan") == ["1: Two columns are called plan."]
  expect problems_in("{header}\na,1,Acme, Inc,t,ok") == ["2: It has more cells than the header."]
  expect problems_in("{header}\na,\"1") == ["2: This isn't CSV: a quote isn't closed."]
  expect problems_in(`{"id": "a"}` + "\n" + `{"id": `) == ["2: This isn't a whole JSON object."]
  expect problems_in("[]")[0].contains("JSON array")
}
