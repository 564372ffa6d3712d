import calls { Seen }
import test_tabs { css }
import server/scenarios { wait }
import ./helpers {
  add_model, add_quirk, comeback_now, drop_now, invited, joined, link_between, retire_now,
  set_workaround,
}
import ./history
import ./attachments
import ./main { play }
import ./support

with scenarios

test "a quirk's and a model's histories say who did what, newest first" with test_tabs {
  play(() => {
    (ann, (lee, _)) = (joined("ann"), invited("lee", :lead))
    (tv, box) = (add_model(ann, "TV"), add_model(ann, "Box"))
    stall = add_quirk(ann, "Stall", "buffer=20 abr=off hdr=on", on: [tv, box])
    set_workaround(lee, stall, "buffer=30 hdr=on gaps=jump")
    set_workaround(ann, stall, "buffer=30 hdr=on gaps=jump")
    ann.send(Server.attachments.remove(Seen.of(link_between(ann, stall, box))))
    drop_now(lee, tv)
    retire_now(lee, stall)
    lee.send(Server.support.restore(comeback_now(lee, tv)))

    tab = ann.open_tab("/quirks/1")
    expect tab.texts(css(".history p")) == [
      "lee brought back Q-1 Stall",
      "lee retired Q-1 Stall",
      "ann took Q-1 Stall off Acme Box",
      "lee edited Q-1 Stall",
      "ann attached Q-1 Stall to Acme Box",
      "ann attached Q-1 Stall to Acme TV",
      "ann added Q-1 Stall",
    ]
    expect tab.texts(css(".history small"))
      == ["buffer: 20 → 30", "abr: removed, was off", "gaps: added as jump"]
    tab.visit("/models/1")
    expect tab.texts(css(".history p")) == [
      "lee brought back support for Acme TV",
      "lee dropped Acme TV",
      "ann attached Q-1 Stall to Acme TV",
      "ann added Acme TV",
    ]
  })
}

test "an entry says when the change was made" {
  play(() => {
    ann = joined("ann")
    _ = add_model(ann, "TV")
    wait(5m)
    _ = add_model(ann, "Box")
    [later, earlier] = ann.send(Server.history.page(:everything, "")).entries else panic("not two")
    expect 5m <= later.at - earlier.at < 5m + 1s
  })
}

test "the older entries begin where the newest end" with test_tabs {
  play(() => {
    ann = joined("ann")
    stall = add_quirk(ann, "Stall", "buffer=0")
    for value in 1..=9 { set_workaround(ann, stall, "buffer={value}") }
    tab = ann.open_tab("/quirks/1")
    expect tab.texts(css(".history small")).last() == "buffer: 1 → 2"
    tab.click("Older")
    expect tab.texts(css(".history small")) == ["buffer: 0 → 1"] and not tab.is_visible("Older")
    tab.click("Newest")
    expect tab.texts(css(".history small"))[0] == "buffer: 8 → 9"
  })
}
