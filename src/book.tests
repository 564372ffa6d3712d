// Runs a team through made-up steps, and compares the server with a plain model of the book after
// each. The model shares no code with the server.
import calls { Seen }
import server/scenarios { TestClient, kill, start }
import ../share/model { ModelId }
import ../share/quirk { QuirkId }
import ./attachments { link_between }
import ./clashes
import ./main { play }
import ./models { add_model }
import ./people { invited }
import ./quirks { add_quirk, set_workaround }
import ./retiring { is_retired, quirk_now, retire_now }
import ./sheets { sheet_text }
import ./support { comeback_now, drop_now }

with scenarios

// There are three quirks and two models, and every workaround is a value for "buffer".
type QuirkNumber = Int where 1 <= it <= 3
type ModelNumber = Int where 1 <= it <= 2
type Value = Int where 1 <= it <= 2

type Step =
  | attach(QuirkNumber, ModelNumber)
  | detach(QuirkNumber, ModelNumber)
  | set(QuirkNumber, Value)
  | retire(QuirkNumber)
  | bring_back(QuirkNumber)
  | drop(ModelNumber)
  | restore(ModelNumber)
  | restart

type Steps = List<Step> where it.size <= 20

type PlainBook {
  values: [Int; 4] = [0, 1, 2, 1],
  pairs: Set<(Int, Int)> = Set.of([(1, 1), (2, 1), (2, 2)]),
  retired: Set<Int> = Set(),
  dropped: Set<Int> = Set(),
}

fn PlainBook.allows(self, step: Step) -> Bool {
  match step {
    :attach(quirk, _) | :set(quirk, _) => not @retired.has(quirk)
    :retire(quirk) => @pairs.all(pair => pair.0 != quirk or @dropped.has(pair.1))
    else => true
  }
}

fn PlainBook.apply(edit self, step: Step) {
  match step {
    :attach(quirk, model) => @pairs.add((quirk, model))
    :detach(quirk, model) => @pairs.swap_remove((quirk, model))
    :set(quirk, value) => @values[quirk] = value
    :retire(quirk) => @retired.add(quirk)
    :bring_back(quirk) => @retired.swap_remove(quirk)
    :drop(model) => @dropped.add(model)
    :restore(model) => {
      @dropped.swap_remove(model)
      for quirk in 1..=3 {
        if @pairs.has((quirk, model)) { @retired.swap_remove(quirk) }
      }
    }
    :restart => {}
  }
}

fn PlainBook.sheet(self, model: Int) -> Text {
  askers = [1, 2, 3].filter(quirk => @pairs.has((quirk, model)) and not @retired.has(quirk))
  match Set.of(askers.map(quirk => @values[quirk])).into_list() {
    [] => ""
    [value] => "buffer={value}"
    else => "buffer=?"
  }
}

fn take_step(lead: TestClient, plain: PlainBook, step: Step) {
  match step {
    :attach(quirk, model) => lead.send(Server.attachments.add([QuirkId(quirk)], [ModelId(model)]))
    :detach(quirk, model) => if plain.pairs.has((quirk, model)) {
      lead.send(
        Server.attachments.remove(Seen.of(link_between(lead, QuirkId(quirk), ModelId(model))))
      )
    }
    :set(quirk, value) => set_workaround(lead, QuirkId(quirk), "buffer={value}")
    :retire(quirk) => retire_now(lead, QuirkId(quirk))
    :bring_back(quirk) =>
      lead.send(Server.retiring.bring_back(Seen.of(quirk_now(lead, QuirkId(quirk)))))
    :drop(model) => drop_now(lead, ModelId(model))
    :restore(model) => lead.send(Server.support.restore(comeback_now(lead, ModelId(model))))
    :restart => {
      kill()
      start([])
    }
  }
}

fn expect_same(lead: TestClient, plain: PlainBook) {
  clashing = lead.send(Server.clashes.list()).flat_map(clash => clash.models.map(it => Int(it.id)))
  for model in 1..=2 {
    expect sheet_text(lead, ModelId(model)) == plain.sheet(model)
    expect clashing.has(model) == (plain.sheet(model) == "buffer=?")
  }

  needs = lead.send(Server.retiring.outlook()).needs
  for quirk in 1..=3 {
    is_needed =
      needs.first_where(need => Int(need.quirk.id) == quirk).map(need => need.model_ids.size > 0)
    expect is_needed
      == if plain.retired.has(quirk) { none } else { some(not plain.allows(:retire(quirk))) }
  }
}

test "the server does what the plain model does" (steps: Steps) {
  set_time_limit(5m)
  play(() => {
    (lee, _) = invited("lee", :lead)
    (tv, box) = (add_model(lee, "TV"), add_model(lee, "Box"))
    _ = add_quirk(lee, "One", "buffer=1", on: [tv])
    _ = add_quirk(lee, "Two", "buffer=2", on: [tv, box])
    _ = add_quirk(lee, "Three", "buffer=1")
    var plain = PlainBook {}
    for step in steps {
      if plain.allows(step) {
        take_step(lee, plain, step)
        plain.apply(step)
      } else {
        expect take_step(lee, plain, step) fails e and e.kind is :invalid
      }

      expect_same(lee, plain)
    }
  })
}

test "a model and its workarounds come back together or not at all, even in a crash" {
  set_time_limit(5m)
  play(() => {
    (lee, _) = invited("lee", :lead)
    tv = add_model(lee, "TV")
    stall = add_quirk(lee, "Stall", "buffer=20", on: [tv])
    drop_now(lee, tv)
    retire_now(lee, stall)
    restoring = Server.support.restore(comeback_now(lee, tv))
    was_confirmed = simulate(() => not (lee.send(restoring) fails _))
    is_back = lee.send(Server.models.one(tv)).reference.is_supported
    expect is_back != is_retired(lee, stall)
    expect is_back or not was_confirmed
  })
}
