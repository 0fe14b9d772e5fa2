// Which of an applicant's statements still count.
import ./answer { Statement }
import ./application { Application, Remembered }
import ./fact { FreshDays }

// A statement, and the answer that it came from.
pub data Evidence { form: Text, question: Int, statement: Frozen<Statement>, expires_at: Moment }

// An applicant's applications, each with its form's id.
pub type History = List<(Text, Application)>

// How long answers stay fresh, by the id of their fact.
pub type Freshness = Map<Text, FreshDays>

// Leaves out statements about facts that `freshness` doesn't list.
pub fn unexpired(history: History, freshness: Freshness, now: Moment) -> List<Evidence> {
  claim every found in result { is_unexpired(history, freshness, now, found.statement) }
  claim every statement: Statement {
    if is_unexpired(history, freshness, now, statement) {
      any found in result { found.statement == statement }
    }
  }

  claim every found in result {
    any entry in history {
      found.form == entry.0 and found.is_from(entry.1, freshness, now)
    }
  }

  history.flat_map(((form, sent)) => unexpired_in(form, sent, freshness, now))
}

pub fn unexpired_in(
  form: Str,
  sent: Application,
  freshness: Freshness,
  now: Moment,
) -> List<Evidence> {
  claim every found in result { found.form == form and found.is_from(sent, freshness, now) }
  claim every each in sent.remembered {
    if freshness.get(each.statement.fact) is some(days) and is_fresh(sent, days, now) {
      any found in result {
        found.question == each.question and found.statement == each.statement
      }
    }
  }

  sent.remembered.filter_map(remembered => {
    Remembered { question, statement } = remembered
    lifetime = 24h * try freshness.get(statement.fact)
    if now - sent.confirmed_at >= lifetime { return none }
    Evidence { form, question, statement, expires_at: sent.confirmed_at + lifetime }
  })
}

// Whether the statement is remembered from an application that's younger than its fact allows.
pub spec fn is_unexpired(
  history: History,
  freshness: Freshness,
  now: Moment,
  statement: Statement,
) -> Bool {
  freshness.get(statement.fact) is some(days) and any entry in history {
    is_fresh(entry.1, days, now)
      and any remembered in entry.1.remembered { remembered.statement == statement }
  }
}

pub spec fn is_fresh(sent: Application, days: Int, now: Moment) -> Bool {
  now.micros() - sent.confirmed_at.micros() < days * 86_400_000_000
}

// Whether the application remembers this from that question, it's fresh, and it says until when.
pub spec fn Evidence.is_from(self, sent: Application, freshness: Freshness, now: Moment) -> Bool {
  freshness.get(@statement.fact) is some(days)
    and is_fresh(sent, days, now)
    and @expires_at == sent.confirmed_at + 24h * days
    and any each in sent.remembered { each.question == @question and each.statement == @statement }
}
