import tasks
import server/scenarios { TestClient, kill, start }
import ./account { joined }
import ./main { play }
import ./models { add_model }
import ./people { invited }
import ./quirks { add_quirk, set_workaround }
import ./support { comeback_now, drop_now, model_now }
import ./attachments

with scenarios

pub fn quirk_now(member: TestClient, id: QuirkId) -> QuirkRef {
  member.send(Server.quirks.one(id)).reference
}

pub fn is_retired(member: TestClient, id: QuirkId) -> Bool { quirk_now(member, id).is_retired }

pub fn retire_now(member: TestClient, id: QuirkId) {
  member.send(Server.retiring.retire(Seen.of([quirk_now(member, id)])))
}

test "only a lead retires a workaround, and only once its last model is dropped" {
  play(() => {
    (ann, (lee, _)) = (joined("ann"), invited("lee", :lead))
    (tv, box) = (add_model(ann, "TV"), add_model(ann, "Box"))
    stall = add_quirk(ann, "Stall", "buffer=20", on: [tv, box])
    drop_now(lee, tv)
    expect retire_now(lee, stall) fails e and e.message.contains("Acme Box")
    drop_now(lee, box)
    expect retire_now(ann, stall) fails e and e.message == "Only a lead can retire a workaround."
    retire_now(lee, stall)
    kill()
    start([])
    expect is_retired(ann, stall)
  })
}

test "a model that was attached after the lead looked stops the whole retirement" {
  play(() => {
    (ann, (lee, _)) = (joined("ann"), invited("lee", :lead))
    (stall, crash) = (add_quirk(ann, "Stall", "buffer=20"), add_quirk(ann, "Crash", "hdr=off"))
    retiring = Server.retiring.retire(Seen.of([quirk_now(lee, stall), quirk_now(lee, crash)]))
    ann.send(Server.attachments.add([crash], [add_model(ann, "TV")]))
    expect lee.send(retiring) fails e
      and e.message == "Q-2 can't be retired: ann attached it to Acme TV, which is still supported."
    expect not is_retired(lee, stall) and not is_retired(lee, crash)
  })
}

test "a workaround that was edited after the lead looked isn't retired" {
  play(() => {
    (lee, _) = invited("lee", :lead)
    stall = add_quirk(lee, "Stall", "buffer=20")
    retiring = Server.retiring.retire(Seen.of([quirk_now(lee, stall)]))
    set_workaround(lee, stall, "buffer=30")
    expect lee.send(retiring) fails e and e.message.contains("nothing was retired")
  })
}

test "a retired workaround can't be attached or edited until someone brings it back" {
  play(() => {
    (ann, (lee, _)) = (joined("ann"), invited("lee", :lead))
    (tv, stall) = (add_model(ann, "TV"), add_quirk(ann, "Stall", "buffer=20"))
    retire_now(lee, stall)
    refusal = "Q-1 has been retired. If it's still needed, bring it back first."
    expect ann.send(Server.attachments.add([stall], [tv])) fails e and e.message == refusal
    expect set_workaround(ann, stall, "buffer=30") fails e and e.message == refusal
    expect ann.send(Server.quirks.choices()).is_empty()
    ann.send(Server.retiring.bring_back(Seen.of(quirk_now(ann, stall))))
    ann.send(Server.attachments.add([stall], [tv]))
  })
}

test "of a retirement and an attachment that race, exactly one is saved" {
  play(() => {
    (ann, (lee, _)) = (joined("ann"), invited("lee", :lead))
    (tv, stall) = (add_model(ann, "TV"), add_quirk(ann, "Stall", "buffer=20"))
    retiring = Server.retiring.retire(Seen.of([quirk_now(lee, stall)]))
    attaching = Server.attachments.add([stall], [tv])
    simulate(only: [], () => {
      replies = tasks.map_index(2, i => if i == 0 {
        lee.post_call(retiring)
      } else {
        ann.post_call(attaching)
      })

      expect is_retired(ann, stall) == (replies[0].status() == 200)
      expect is_retired(ann, stall) != (replies[1].status() == 200)
      expect is_retired(ann, stall) == ann.send(Server.attachments.of_model(tv)).is_empty()
    })
  })
}

test "of a retirement and a model's comeback that race, exactly one is saved" {
  play(() => {
    ((lee, _), (max, _)) = (invited("lee", :lead), invited("max", :lead))
    tv = add_model(lee, "TV")
    stall = add_quirk(lee, "Stall", "buffer=20", on: [tv])
    drop_now(lee, tv)
    retiring = Server.retiring.retire(Seen.of([quirk_now(lee, stall)]))
    restoring = Server.support.restore(comeback_now(max, tv))
    simulate(only: [], () => {
      replies = tasks.map_index(2, i => if i == 0 {
        lee.post_call(retiring)
      } else {
        max.post_call(restoring)
      })

      expect replies.count(reply => reply.status() == 200) == 1
      expect is_retired(lee, stall) != model_now(lee, tv).is_supported
    })
  })
}
