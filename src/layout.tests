// Checks in a real browser that each screen has room for the longest text that the book allows.
import test_tabs { css }
import server/scenarios
import ../share/model { ModelDetails }
import ../share/quirk { QuirkDetails, Setting }
import ./helpers { add_described, add_quirk, clash_now, signed_in }
import ./main { play }
import ./models
import ./people
import ./rulings

with scenarios

fn longest_quirk(value: Str) -> QuirkDetails {
  QuirkDetails {
    title: "t".repeat(120),
    description: "d".repeat(4_000),
    ticket: "k".repeat(100),
    settings: [Setting { row: 0, name: "s".repeat(80), value: value.repeat(200) }],
  }
}

const screens: List<Text> = [
  "/",
  "/clashes",
  "/models/1",
  "/quirks/1",
  "/quirks/1/edit",
  "/retire",
  "/retire?drop=1-2-3-4-5-6-7-8",
  "/people",
]

test "no screen cuts off what it says, on a laptop or on a phone" with test_tabs {
  set_time_limit(2m)
  play(() => {
    admin = signed_in("admin")
    admin.send(Server.people.invite("n".repeat(100), "{"e".repeat(60)}@example.com", :engineer))
    ids = List.filled_by(8, i => admin.send(Server.models.add(ModelDetails {
      maker: "m".repeat(40),
      name: "{i}".repeat(60),
      platform: "p".repeat(40),
    })))

    for value in ["a", "b"] { _ = add_described(admin, longest_quirk(value), on: ids) }
    var with_two = longest_quirk("c")
    with_two.settings.push(Setting { row: 1, name: "t".repeat(80), value: "1" })
    _ = add_described(admin, with_two)
    _ = add_quirk(admin, "Other", "{"u".repeat(80)}=1", on: ids)
    admin.send(
      Server.rulings.rule(
        clash_now(admin, ids[..4], setting: "s".repeat(80)),
        "v".repeat(200),
        "r".repeat(500),
      )
    )
    tab = admin.open_tab("/")
    var cut_off = List<Text>()
    for width in [1280, 390] {
      tab.resize(width, 800)
      for address in screens {
        tab.visit(address)
        if tab.overflows_horizontally(css("html, main :is(h1, h3, p, li, small, footer)")) {
          cut_off.push("{address} at {width}")
        }
      }

      // A refusal repeats the value.
      tab.visit("/quirks/1/edit")
      tab.type("Value 1", "9".repeat(200))
      tab.click("Save")
      if tab.overflows_horizontally(css("html, .field-error"))
          or tab.count(css(".field-error")) != 1 {
        cut_off.push("a refused value at {width}")
      }

      tab.type("Value 1", "9")
      if tab.overflows_horizontally(css("html, .lapses")) or tab.count(css(".lapses")) != 1 {
        cut_off.push("a warning of lapses at {width}")
      }

      tab.click("Cancel")
      tab.visit("/clashes")
      tab.click("Rule on {"s".repeat(80)}")
      if tab.overflows_horizontally(css("html, dialog, dialog :is(h2, p, li, label)")) {
        cut_off.push("the ruling dialog at {width}")
      }

      tab.click("Cancel")
      tab.visit("/quirks/1")
      tab.click("Rename {"s".repeat(80)}")
      tab.type("New name", "t".repeat(80))
      tab.click("Rename")
      if tab.overflows_horizontally(css("html, dialog, dialog :is(h2, p, li, small)"))
          or tab.count(css("dialog :is(.alert, .field-error)")) != 2 {
        cut_off.push("the renaming dialog at {width}")
      }

      tab.type("New name", "u".repeat(80))
      if tab.overflows_horizontally(css("html, dialog, .join, .join :is(p, ul, li)"))
          or tab.count(css(".join li")) != 4 + 8 {
        cut_off.push("a warning of a join at {width}")
      }

      tab.click("Cancel")
    }

    expect cut_off == []
  })
}
