import test_tabs { css }
import server/scenarios { anonymous }
import ./main { play }
import ./people { observer, recruiter }

test "a recruiter adds a candidate, whom an observer can see but a stranger can't"
    with scenarios, test_tabs {
  play(() => {
    _ = recruiter("rae").send(Server.candidates.add("Ana Ruiz"))
    olu = observer("olu")
    expect olu.open_tab("/").texts(css("main li")) == ["Ana Ruiz"]
    expect olu.send(Server.candidates.add("Ben Cho")) fails e and e.kind is :forbidden
    expect anonymous().send(Server.candidates.names()) fails e and e.kind is :signed_out
  })
}
