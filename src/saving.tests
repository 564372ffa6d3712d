// What the editor warns of, and what it asks, before a quirk is saved.
import test_tabs { BrowserTab, css }
import server/scenarios { TestClient, wait }
import ./main { play }
import ./quirks { set_workaround }
import ./renaming { with_misspellings, workarounds }
import ./rulings { line_now, stall, tv }
import ./values { downloaded }

with scenarios

const tv_lapses = "1 ruling would lapse: maxbuffer on Acme TV."

fn ruled_value(member: TestClient) -> Text? { line_now(member, tv, setting: "maxbuffer").value }

fn answer(tab: BrowserTab, button: Str) { tab.click(css("dialog button", text: button)) }

test "Enter asks before it lapses a ruling, when the warning is below the window" with test_tabs {
  set_time_limit(2m)
  play(() => {
    (ann, lee) = with_misspellings()
    set_workaround(ann, stall, "maxbuffer=45 a=1 b=1 c=1 d=1 e=1 f=1 g=1")
    tab = ann.open_tab("/quirks/2/edit")
    tab.resize(1366, 768)
    tab.type("Title", "Hang")
    tab.press("enter")
    expect tab.address() == "/quirks/2" and ruled_value(ann) == "20"

    tab.click("Edit")
    tab.type("Value 1", "46")
    wait(3s)
    expect tab.bounding_box(css(".lapses")).y > 768.0
    tab.press("enter")
    expect tab.has_text(css("dialog"), tv_lapses)
    answer(tab, "Cancel")
    expect tab.value("Value 1") == "46" and workarounds(ann)[1].starts_with("maxbuffer=45 ")
    expect downloaded(lee.open_tab("/models/1"), "settings").contains(`"maxbuffer":20`)

    tab.click("Save")
    expect tab.has_text(css("dialog"), tv_lapses)
    answer(tab, "Save anyway")
    expect ruled_value(ann) is none and workarounds(ann)[1].starts_with("maxbuffer=46 ")
  })
}
