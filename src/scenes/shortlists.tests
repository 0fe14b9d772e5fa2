// Scenes about an employer who shortlists their applicants.
import tasks
import server/scenarios { Reply, TestClient, anonymous, day, kill, start, wait }
import ./helpers {
  any_of, apply, at_least, band, bands, checklist, class_licenses, fact_with, log_in,
  new_driver_form, new_form, no, sign_up, skipped, ticked, with_classes, with_server, years, yes,
}

with scenarios

data Job { employer: TestClient, form: Text }

fn Job.list(self, query: Str) -> Reply { @employer.get("/forms/{@form}/applications?{query}") }

fn names_in(page: Reply) -> Text {
  List.filled_by(page.int_at("items.size"), i => page.text_at("items.{i}.applicant")).join(" ")
}

fn Job.names(self, query: Str) -> Text { names_in(@list(query)) }

fn with_applicants(scene: fn(Job)) {
  with_classes(() => {
    acme = sign_up("acme")
    form = new_form(acme, [
      bands([2, 5, 8], fact: "years"),
      checklist(["class_a", "class_b"]),
      any_of(["forklift", "crane"]),
      checklist(["forklift"]),
    ])

    applications: List<(Str, List<Text>)> = [
      ("ann", [band(2), ticked(["class_a", "class_b"]), yes, ticked([])]),
      ("ben", [band(1), ticked(["class_b"]), yes]),
      ("cat", [band(0), ticked([]), no]),
      ("dan", [band(3), skipped, skipped, ticked(["forklift"])]),
      ("eve", []),
    ]

    for (name, answers) in applications {
      expect apply(sign_up(name), form, answers).status() == 201
    }

    scene(Job { employer: acme, form })
  })
}

fn Job.check_at_least(self) {
  expect @names("fact=years&at_least=5") == "ann dan"
  expect @names("fact=years&at_least=3") == "ann dan"
  expect @names("fact=years&at_least=2") == "ann ben dan"
  expect @list("fact=years&at_least=9").body == `{"items":[],"next":null}`
}

fn Job.check_holds(self) {
  expect @names("fact=licenses&holds=class_c") == "ann ben"
  expect @names("fact=licenses&holds=class_a") == "ann"
  expect @names("fact=licenses&holds=crane") == "ann"
  expect @names("fact=licenses&holds=forklift") == "dan"
}

test "a shortlist has those who surely have at least a number" {
  with_applicants(job => job.check_at_least())
}

test "a shortlist has those who are surely under a number" {
  with_applicants(job => {
    expect job.names("fact=years&under=5") == "ben cat"
    expect job.names("fact=years&under=6") == "ben cat"
    expect job.names("fact=years&under=8") == "ann ben cat"
    expect job.names("fact=years&under=1") == ""
    expect job.names("fact=years&under=1000000000000") == "ann ben cat"
  })
}

test "a shortlist has those who surely hold an option" { with_applicants(job => job.check_holds()) }

test "a shortlist is paged like the full list, and counts only those who are listed" {
  with_applicants(job => {
    full = job.list("")
    expect names_in(full) == "ann ben cat dan eve"
    query = "fact=years&at_least=5&limit=1"
    first = job.list(query)
    expect first.json_at("items") == "[{full.json_at("items.0")}]"
    second = job.list("{query}&from={first.text_at("next")}")
    expect second.json_at("items") == "[{full.json_at("items.3")}]"
    expect second.json_at("next") == "null"
  })
}

test "a from that isn't a cursor gives the first page, which holds at most 200" {
  with_classes(() => {
    acme = sign_up("acme")
    job = Job { employer: acme, form: new_form(acme, [at_least(5, fact: "years")]) }
    for (name, answer) in [("ann", no), ("ben", yes), ("cat", yes)] {
      expect apply(sign_up(name), job.form, [answer]).status() == 201
    }

    expect job.names("fact=years&at_least=5&limit=1&from=nonsense") == "ben"
    expect job.names("limit=1&from=nonsense") == "ann"
    expect job.names("limit=200") == "ann ben cat" and job.list("limit=201").status() == 400
  })
}

test "a shortlist follows new answers and withdrawals, and outlasts a restart" {
  with_applicants(job => {
    expect apply(log_in("ben"), job.form, [band(2), ticked(["class_b"]), yes]).status() == 200
    expect job.names("fact=years&at_least=5") == "ann ben dan"
    expect log_in("ann").delete("/applications/{job.form}").status() == 204
    expect job.names("fact=years&at_least=5") == "ben dan"
    kill()
    start([])
    expect job.names("fact=years&at_least=5") == "ben dan"
  })
}

test "a shortlist counts answers that have expired" {
  with_applicants(job => {
    wait(day * 40)
    later = Job { ..job, employer: log_in("acme") }
    later.check_at_least()
    later.check_holds()
  })
}

test "a shortlist doesn't use what was said on another form, even one of the same employer's" {
  with_applicants(job => {
    other = new_form(job.employer, [bands([2, 5, 8], fact: "years"), checklist(["forklift"])])

    // This would settle what Eve skipped and Ben left open, and it contradicts Ann.
    for name in ["eve", "ben", "ann"] {
      expect apply(log_in(name), other, [band(3), ticked(["forklift"])]).status() == 201
    }

    job.check_at_least()
    job.check_holds()
  })
}

test "a shortlist counts answers that have been forgotten" {
  with_applicants(job => {
    ann = log_in("ann")
    for question in 0..4 {
      expect ann.delete("/applications/{job.form}/remembered/{question}").status() == 204
    }

    job.check_at_least()
    job.check_holds()
  })
}

test "paging gives each of the rest once, while others change their applications" {
  with_applicants(job => {
    (ann, cat) = (log_in("ann"), log_in("cat"))
    query = "fact=years&at_least=2&limit=1"
    first = job.list(query)
    expect names_in(first) == "ann"
    rest = simulate(only: [], () => tasks.map_index(3, task => {
      if task == 0 {
        expect ann.delete("/applications/{job.form}").status() == 204
      }

      if task == 1 { expect apply(cat, job.form, []).status() == 200 }
      second = job.list("{query}&from={first.text_at("next")}")
      third = job.list("{query}&from={second.text_at("next")}")
      "{names_in(second)} {names_in(third)} {third.json_at("next")}"
    }))

    expect rest.all(seen => seen == "ben dan null")
  })
}

test "a shortlist follows the covers of an option that was added after people applied" {
  with_applicants(job => {
    revised = class_licenses
      .replace(`"crane"]`, `"crane","hoist"]`)
      .replace(`"covers":{`, `"covers":{"forklift":["hoist"],"crane":["hoist"],`)

    expect log_in("staff").put("/facts/licenses", revised).status() == 200
    expect job.names("fact=licenses&holds=hoist") == "ann ben dan"
    job.check_holds()
  })
}

test "a shortlist isn't misled by another fact of the same kind" {
  with_applicants(job => {
    staff = log_in("staff")
    expect staff.put("/facts/age", years).status() == 201
    expect staff.put("/facts/permits", class_licenses).status() == 201
    expect job.names("fact=age&at_least=2") == ""
    expect job.names("fact=permits&holds=class_c") == ""
  })
}

test "a shortlist finds an option however it's spelled" {
  options: List<Text> = ["C++", "C", " C", "c", "a,b", "a", "b", "a&holds=b", "50%", "é"]
  with_server(() => {
    expect log_in("staff").put("/facts/licenses", fact_with(options)).status() == 201
    (acme, ann) = (sign_up("acme"), sign_up("ann"))
    job = Job { employer: acme, form: new_form(acme, [checklist(options)]) }
    for held in options {
      expect apply(ann, job.form, [ticked([held])]).status() is 200 | 201
      expect options.filter(option => {
        job.names("fact=licenses&holds={option.percent_encode()}") == "ann"
      }) == [held]
    }
  })
}

test "a filter needs one fact, and one condition that suits it" {
  with_applicants(job => {
    for query in [
      "at_least=5",
      "fact=years",
      "fact=years&at_least=2&under=8",
      "fact=height&at_least=2",
      "fact=licenses&holds=van",
      "fact=licenses&at_least=1",
      "fact=years&holds=crane",
      "under=5",
      "holds=crane",
      "fact=licenses&under=1",
      "fact=licenses&holds=crane&at_least=1",
      "fact=years&at_least=2&at_least=5",
      "fact=licenses&holds=crane&holds=crane",
      "fact=years&fact=licenses&at_least=2",
      "fact=Years&at_least=2",
      "fact={"x".repeat(41)}&at_least=2",
      "fact=licenses&holds={"x".repeat(81)}",
      "fact=",
      "holds=",
      "fact=&at_least=2",
      "fact=licenses&holds=",
      "fact=years&at_least=2&holds=",
    ] {
      reply = job.list(query)
      expect (query, reply.status()) == (query, 422)
      expect reply.text_at("error") == "bad_filter"
      expect reply.text_at("message")
        == "name one fact, with one of at_least or under for a number, or holds for one of its options"
    }
  })
}

test "a threshold is a whole number from 1 to 10^12" {
  with_applicants(job => {
    for name in ["at_least", "under"] {
      for cut in ["0", "2.5", "-1", "1000000000001", "9".repeat(30), "five", "2,5", ""] {
        query = "fact=years&{name}={cut}"
        expect (query, job.list(query).status()) == (query, 400)
      }
    }
  })
}

test "the list's own refusals come before a bad filter's" {
  with_applicants(job => {
    for query in ["fact=years&at_least=5", "fact=height&at_least=2", "fact=years"] {
      expect Job { ..job, employer: anonymous() }.list(query).status() == 401
      for other in ["ann", "staff"] {
        expect Job { ..job, employer: log_in(other) }.list(query).status() == 403
      }

      expect Job { ..job, form: "nowhere" }.list(query).status() == 404
    }

    for query in ["limit=0", "fact=years&at_least=0"] {
      expect Job { ..job, form: "nowhere" }.list(query).status() == 400
    }
  })
}

test "a misspelled shortlist is refused, and doesn't list those who don't qualify" {
  with_classes(() => {
    (acme, ben, cat) = (sign_up("acme"), sign_up("ben"), sign_up("cat"))
    job = Job { employer: acme, form: new_driver_form(acme) }
    expect apply(ben, job.form, [skipped, yes]).status() == 201
    expect apply(cat, job.form, [skipped, no]).status() == 201
    for query in [
      "Fact=years&At_least=5",
      "hold=crane",
      "fact=years&at_least=5&hold=crane",
      "limt=1",
      "fact=years&at_least=5&x",
      "fact=years&hold=crane",
      "=years",
      "%zz=%zz",
    ] {
      reply = job.list(query)
      expect (query, reply.status()) == (query, 422) and reply.text_at("error") == "bad_filter"
      expect reply.text_at("message")
        == "the only parameters are fact, at_least, under, holds, limit and from"
    }

    for query in [
      "fact=years&at_least=5&limit=1",
      "fact=years&at_least=5&",
      "&f%61ct=years&&at%5Fleast=5&from=",
    ] {
      expect (query, job.names(query)) == (query, "ben")
    }

    expect names_in(acme.get("/forms/{job.form}/applications")) == "ben cat"
    expect Job { ..job, employer: cat }.list("hold=crane").status() == 403
    expect Job { ..job, form: "nowhere" }.list("hold=crane").status() == 404
    expect job.list("hold=crane&limit=0").status() == 400

    // Other lists ignore a parameter that they don't know.
    for path in ["/forms", "/facts", "/applications"] {
      expect acme.get("{path}?hold=crane").status() == 200
    }
  })
}

type Parameter = fact | at_least | under | holds | limit | from

// How a parameter's name may be written.
type Spelling = right | escaped | in_capitals | cut_short | after(Text) | before(Text) | other(Text)

fn Spelling.of(self, name: Str) -> Text {
  match self {
    :right => name
    :escaped => "%{Int(name[0]).hex(2)}{name[1..]}"
    :in_capitals => name.upper_ascii()
    :cut_short => name[..name.size - 1]
    :after(text) => "{text.percent_encode()}{name}"
    :before(text) => "{name}{text.percent_encode()}"
    :other(text) => text.percent_encode()
  }
}

type SoundQuery = full_list | by_number | by_option

table SoundQuery.parts(self) -> Str {
  :full_list => "from="
  :by_number => "fact=years&at_least=5"
  :by_option => "fact=licenses&holds=crane"
}

// Whatever reads a value refuses "%ff" with 400, since it isn't text. So any other reply to that
// value means that nothing read it.
test "each parameter of a request for a shortlist is either read or refused" (
  query: SoundQuery,
  extras: [(Parameter, Spelling); 4],
) {
  with_applicants(job => {
    for (parameter, spelling) in extras {
      name = spelling.of(parameter.name)
      status = job.list("{query.parts()}&{name}=%ff").status()
      expect (name, status) is (_, 400 | 422)

      // A part that wasn't read is refused whatever its value, and wherever it comes.
      if status == 422 {
        for part in [name, "{name}=", "{name}=1"].filter(part => part != "") {
          expect job.list("{part}&{query.parts()}").text_at("error") == "bad_filter"
        }
      }
    }
  })
}
