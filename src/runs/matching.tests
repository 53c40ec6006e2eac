// Matches that are refused, for a clash or a label in doubt.
import server/scenarios
import ./helpers { minutely, refuses, run_lmq, web }

test "an ambiguous match shows its operator and the labels that clash" with scenarios {
  expect run_lmq([web], "", ["1 / errors / requests / 2"]) == refuses(1, [
    "error at 1:12: `/` is ambiguous: 2 series on its left match 2 on its right",
    "  | 1 / errors / requests / 2",
    "  |            ^",
    `  they match on {host="a"}`,
    "  on the left, they differ in (code):",
    `    {code="500", host="a"}`,
    `    {code="503", host="a"}`,
    "  on the right, they differ in (method):",
    `    {host="a", method="GET"}`,
    `    {host="a", method="PUT"}`,
    "  to leave one series on a side, filter it or wrap it in `sum without (...)`",
  ])
}

test "summing one side settles a clash" with scenarios {
  saved = """
    gauge errors\{host="a", code="500"}
      0 3
    gauge errors\{host="a", code="503"}
      0 4
    gauge requests\{host="a", method="GET"}
      0 50
    gauge requests\{host="a", method="PUT"}
      0 20

    """
  result = run_lmq([saved], "", [
    "100 * errors / requests",
    "100 * sum without (code) (errors) / requests",
  ])
  expect result.exit_code == 1 and result.stderr.starts_with("error at 1:14: `/` is ambiguous")
  expect result.stdout.lines() == [
    "host  method  1970-01-01T00:00:00Z",
    "a     GET                       14",
    "a     PUT                       35",
  ]
}

// Cluster a is written to on a1, and has the replicas a2 and a3.
const replicas = """
  gauge written\{cluster="a", host="a1"}
    0 1000
  gauge applied\{cluster="a", host="a2"}
    0 100
  gauge applied\{cluster="a", host="a3"}
    0 1000
  gauge load\{host="a1"}
    0 1
  gauge load\{host="a2"}
    0 9
  gauge load\{host="a3"}
    0 1

  """

test "a label in doubt can't be compared, and is blamed on its own operator" with scenarios {
  query = `when written - on (cluster) applied{host="a2"} > 500 and load > 5`
  expect run_lmq([replicas], "", [query]) == refuses(1, [
    "error at 1:14: `-` leaves the label host in doubt, and `and` compares it",
    "  | {query}",
    "  |              ^",
    "  it matches one series with just one, and they differ in host:",
    `    {cluster="a", host="a1"}`,
    `    {cluster="a", host="a2"}`,
    "  to say whose host you mean, drop it from one side with `sum without (...)`",
  ])
}

test "several partners or an aggregate leave no doubt, and a doubt can be shown" with scenarios {
  expect run_lmq([replicas], "", [
    "when written - on (cluster) applied > 500 and load > 5",
    `when sum without (host) (written) - applied{host="a2"} > 500 and load > 5`,
    `written - on (cluster) applied{host="a2"}`,
  ]).stdout.lines()
    == [
      "cluster  host  from                  to                    peak  at",
      "a        a2    1970-01-01T00:00:00Z  1970-01-01T00:00:00Z   900  1970-01-01T00:00:00Z",
      "cluster  host  from                  to                    peak  at",
      "a        a2    1970-01-01T00:00:00Z  1970-01-01T00:00:00Z   900  1970-01-01T00:00:00Z",
      "cluster  host  1970-01-01T00:00:00Z",
      "a        a1                     900",
    ]
}

test "a lost partner can't move a number to another group" with scenarios {
  saved = minutely([
    (`gauge written{db="a", region="eu"}`, "1000"),
    (`gauge written{db="b", region="eu"}`, "10"),
    (`gauge applied{db="a", region="us"}`, "100"),
    (`gauge applied{db="a", region="asia"}`, "1000"),
    (`gauge applied{db="b", region="eu"}`, "5"),
    (`gauge up{region="eu"}`, "1"),
    (`gauge up{region="us"}`, "1"),
  ])
  result = run_lmq([saved], "", ["sum by (region) (written - on (db) (applied * up))"])
  expect result.exit_code == 1 and result.stdout == ""
  expect result.stderr.starts_with(
    "error at 1:26: `-` leaves the label region in doubt, and `sum` keeps it\n"
  )
}

test "a label stays in doubt until an aggregate drops it" with scenarios {
  ratio = `replies{code="500"} / ignoring (code) replies{code="200"}`
  saved = minutely([
    (`gauge replies{host="web1", region="eu", code="200"}`, "80"),
    (`gauge replies{host="web1", region="eu", code="500"}`, "20"),
    (`gauge replies{host="web2", region="us", code="200"}`, "50"),
    (`gauge replies{host="web2", region="us", code="500"}`, "25"),
    (`gauge weight{host="web1", region="eu"}`, "4"),
    (`gauge weight{host="web2", region="us"}`, "10"),
  ])
  result = run_lmq([saved], "--format csv", [
    "sum by (region) ({ratio} * on (host) weight)",
    "sum without (host) ({ratio} * weight)",
    "{ratio} * weight * replies",
    "sum by (host) ({ratio}) * replies\{code=\"200\"}",
  ])
  expect result.exit_code == 1
    and result.stdout.lines() == [
      "time,labels,value,status",
      `2027-01-05T10:00:00Z,"{region=""eu""}",1,complete`,
      `2027-01-05T10:00:00Z,"{region=""us""}",5,complete`,
      "time,labels,value,status",
      `2027-01-05T10:00:00Z,"{code=""200"", host=""web1"", region=""eu""}",20,complete`,
      `2027-01-05T10:00:00Z,"{code=""200"", host=""web2"", region=""us""}",25,complete`,
    ]
  expect result.stderr.lines().filter(line => line.starts_with("error")) == [
    "error at 1:41: `/` leaves the label code in doubt, and `sum` keeps it",
    "error at 1:21: `/` leaves the label code in doubt, and `*` compares it",
  ]
}
