// Who may review a project, and when. The later stages are in panel.tests and approval.tests, and
// outdated studies in reassessment.tests.
import server/scenarios { day, move_clock }
import ./samples { wall }
import ./scenes { advice, appoint, design, exception, refusal, set_up_district, with_server }

with scenarios

test "a reviewer returns a design after its comment period, and approves the lowered one" {
  with_server(() => {
    district = set_up_district()
    path = district.submit([wall(5)])
    expect district.review(path, "return").text_at("error") == "comments_open"
    move_clock(day * 21)
    expect district.review(path, "return").text_at("status") == "returned"
    expect district.olga.get("{path}/history").text_at("items.1.action.reason") == "See my notes."

    expect district.ann.post("{path}/revisions", design([wall(2.49)])).text_at("status")
      == "in_review"
    expect district.review(path, "recommend").text_at("status") == "approved"
  })
}

test "no decision is taken on a version that has been revised since it was read" {
  with_server(() => {
    district = set_up_district()
    path = district.submit([wall(4)])
    expect district.ann.post("{path}/revisions", design([wall(5)])).status() == 200
    move_clock(day * 21)
    for decision in ["recommend", "return"] {
      body = advice(decision, version: 1)
      expect district.rae.post("{path}/review", body).text_at("error") == "wrong_version"
    }

    expect district.review(path, "recommend").text_at("status") == "before_panel"
    limits = exception(5, district.olgas_lawn, 50)
    expect district.grant(path, limits).text_at("error") == "wrong_version"
    expect district.pam.post("{path}/refusal", refusal()).text_at("error") == "wrong_version"
  })
}

test "only a reviewer reviews, and not their own project or one that shades their garden" {
  with_server(() => {
    district = set_up_district()
    path = district.submit([wall(1)])
    body = advice("recommend")
    for other in [district.pat, district.office] {
      expect other.post("{path}/review", body).status() == 403
    }

    for interested in [district.ann, district.olga] {
      appoint(district.office, interested, "reviewer")
      expect interested.post("{path}/review", body).text_at("error") == "has_interest"
    }
  })
}

test "the applicant role gives no say in anyone else's project" {
  with_server(() => {
    district = set_up_district()
    path = district.before_panel()
    appoint(district.office, district.pat, "applicant")
    for (route, body, code) in [
      ("reassessment", Text(""), "not_applicant"),
      ("withdrawal", "", "not_applicant"),
      ("revisions", design([wall(1)]), "not_applicant"),
      ("review", advice("recommend"), "wrong_role"),
      ("exception", exception(5, district.olgas_lawn, 50).body(), "wrong_role"),
      ("refusal", refusal(), "wrong_role"),
    ] {
      expect district.pat.post("{path}/{route}", body).text_at("error") == code
    }
  })
}
