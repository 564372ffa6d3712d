import ./quirk { QuirkId }

type Small = Int where 1 <= it <= 4

fn ids(numbers: [Int]) -> List<ModelId> { numbers.map(number => ModelId(number)) }

fn need(id: Int, models: [Int], is_attached: Bool = true) -> Need {
  Need {
    quirk: QuirkRef { id: QuirkId(id), title: "Odd", is_retired: false },
    model_ids: ids(models),
    is_attached,
  }
}

fn numbers_of(needs: [Need]) -> List<Int> { needs.map(it => Int(it.quirk.id)) }

test "a workaround is freed only when all of its models go" {
  needs = [need(1, [1, 3, 4]), need(2, [1, 2]), need(3, []), need(4, [2, 3]), need(5, [2])]
  plan = Plan(needs, ids([1, 2]))
  expect numbers_of(plan.ready) == [3] and numbers_of(plan.freed) == [2, 5]
  expect numbers_of(plan.held) == [4, 1]
  expect Plan(needs, []).freed.is_empty()
}

test "a workaround that's on no model is neither ready nor freed" {
  plan = Plan([need(1, [], is_attached: false), need(2, []), need(3, [1])], ids([1]))
  expect numbers_of(plan.unattached) == [1] and numbers_of(plan.ready) == [2]
  expect numbers_of(plan.freed) == [3] and plan.held.is_empty()
}

test "a model's gain is what choosing it then frees" (
  uses: List<Set<Small>>,
  chosen: List<Small>,
  next: Small,
) {
  needs = List.filled_by(uses.size, i => need(i, uses[i].map(it => Int(it))))
  dropping = chosen.map(it => ModelId(it))
  (plan, larger) = (Plan(needs, dropping), Plan(needs, dropping + ids([next])))
  expect larger.freed.size - plan.freed.size == (plan.gains(dropping).get(ModelId(next)) else 0)
}
