import server/scenarios
import ./journals { first_quarter, with_use }
import ./replies { column, counts, exclusions, expect_bad_field }
import ./scenes { admin }

with scenarios

test "a renewal report has a period's use, by month, publication year and article" {
  with_use(journal => {
    quarter = journal.eth.get(first_quarter)
    expect ["library", "library_name", "from", "through"].map(field => quarter.text_at(field))
      == ["eth", "eth library", "2026-01", "2026-03"]
    expect quarter.int_at("events") == 6 and quarter.json_at("counted") == counts(1, 3, 2, 0)
    expect quarter.json_at("excluded") == exclusions(0, 1, 1)
    expect column(quarter, "months", "month") == ["2026-01", "2026-02", "2026-03"]
    expect column(quarter, "months", "events") == ["1", "5", "0"]

    (of_knots, of_primes) = (counts(0, 2, 1, 0), counts(1, 1, 1, 0))
    expect column(quarter, "articles", "id") == ["k", "p"]
    expect column(quarter, "articles", "counted") == [of_knots, of_primes]
    expect column(quarter, "publication_years", "publication_year") == ["1999", "2025"]
    expect column(quarter, "publication_years", "counted") == [of_primes, of_knots]
  })
}

test "a session that began before the period is still judged whole" {
  with_use(journal => {
    february = journal.eth.get("/libraries/eth/usage?from=2026-02&through=2026-02")
    expect february.json_at("excluded") == exclusions(0, 1, 1)
    expect february.json_at("articles.0.counted") == counts(0, 1, 0, 0)
  })
}

test "a renewal report covers 1 to 36 months, which needn't have ended" {
  with_use(journal => {
    for (query, months) in [
      ("from=2024-01&through=2026-12", 36),
      ("from=2027-03&through=2027-03", 1),
      ("from=0000-01&through=0002-12", 36),
      ("from=9997-01&through=9999-12", 36),
    ] {
      expect journal.eth.get("/libraries/eth/usage?{query}").int_at("months.size") == months
    }
  })
}

test "a renewal report's refusal names the parameter that's wrong" {
  with_use(journal => {
    for (query, field) in [
      ("from=2023-12&through=2026-12", "through"),
      ("from=2026-02&through=2026-01", "through"),
      ("from=2026-01", "through"),
      ("from=2026-01&through=", "through"),
      ("from=2026-01&through=2026-13", "through"),
      ("", "from"),
      ("through=2026-03", "from"),
      ("from=&through=2026-03", "from"),
      ("from=2026-01-01&through=2026-03", "from"),
      ("from=2026-01&from=2026-02&through=2026-03", "from"),
      ("from=2026-01&through=2026-03&to=", "to"),
      ("from=2026-01&through=2026-03&format=xml", "format"),
      ("from=2026-01&through=2026-03&format=CSV", "format"),
      ("from=2026-01&through=2026-03&format=", "format"),
      ("from=2026-01&through=2026-03&format=csv&format=csv", "format"),
      ("from=soon&form=2026-01&to=", "form"),
    ] {
      expect_bad_field(journal.eth.get("/libraries/eth/usage?{query}"), field)
      expect admin().get("/libraries/nowhere/usage?{query}").status() == 404
    }
  })
}
