import json
import test_tabs { css, open_tab, role }
import server/scenarios
import ./helpers { add_model, add_quirk, cards, invited, joined, sign_in_by_form }
import ./main { play }

with scenarios

test "only a lead loads the sample, and only into an empty book" with test_tabs {
  play(() => {
    (ann, (lee, _)) = (joined("ann"), invited("lee", :lead))
    expect not ann.open_tab("/").is_visible("Load a sample book")
    expect ann.send(Server.sample.load()) fails e and e.kind is :forbidden
    lee.send(Server.sample.load())
    expect lee.send(Server.sample.load()) fails e and e.message.contains("empty book")
  })
}

test "one model or one quirk is enough to keep the sample out" {
  play(() => {
    (lee, _) = invited("lee", :lead)
    if each(true, false) { _ = add_model(lee, "TV") } else { _ = add_quirk(lee, "Stall", "a=1") }
    expect not lee.send(Server.sample.is_book_empty())
    expect lee.send(Server.sample.load()) fails e and e.message.contains("empty book")
  })
}

test "the history says who dropped the sample's dropped models" with test_tabs {
  play(() => {
    (lee, _) = invited("lee", :lead)
    lee.send(Server.sample.load())
    expect lee.open_tab("/models/7").texts(css(".history p"))[2..]
      == ["lee dropped Pico Dongle", "lee added Pico Dongle"]
  })
}

test "the overview counts the sample's models, workarounds and clashes" with test_tabs {
  play(() => {
    tab = invited("lee", :lead).0.open_tab("/")
    tab.click("Load a sample book")
    expect tab.texts(css(".stats dd")) == ["8", "11", "2", "1"]
    expect tab.texts(css(".clash h3")) == ["mediaSource.codecSwitching", "streaming.bufferingGoal"]
    expect tab.texts(css(".clash footer")) == ["On Arcadia One S", "On Kestrel 43K100"]

    tab.click("Retire Q-11")
    tab.click("Retire")
    expect tab.texts(css(".stats dd")) == ["8", "10", "2", "0"]
    expect tab.texts(css(".history p"))[0].starts_with("lee retired Q-11")

    tab.click(each("Supported models", "Workarounds in use"))
    expect tab.count(css("tbody tr")) == if tab.title() == "Models" { 8 } else { 10 }
  })
}

const kestrel_file = `{"model": "Kestrel 43K100", "settings": {"live.catchUpRate": 1,`
  + `"live.targetLatency": 18, "streaming.bufferBehind": 5, "streaming.rebufferingGoal": 8,`
  + `"text.useNativeRenderer": false}, "clashes": {"streaming.bufferingGoal": [`
  + `{"quirk": "Q-1", "title": "App is killed when the buffer grows", "value": 10},`
  + `{"quirk": "Q-2", "title": "Wi-Fi sleeps between segments", "value": 45}]}}`

test "README.md's example finds a clash, downloads a sheet and retires a workaround"
    with test_tabs {
  play(() => {
    tab = open_tab("/")
    sign_in_by_form(tab, "admin", "a-password")
    tab.click("Load a sample book")
    tab.click(css("nav a[href='/clashes']"))
    expect cards(tab).size == 2
    expect cards(tab)[1].starts_with(
      "streaming.bufferingGoal 10 Q-1 App is killed when the buffer grows 45 Q-2 Wi-Fi sleeps"
    )

    tab.click("Kestrel 43K100")
    tab.click("Download")
    expect tab.downloads()[0].name == "Kestrel 43K100.json"
    expect tab.downloads()[0].text() == json.pretty(kestrel_file)

    tab.click("Retire")
    tab.click(role(:checkbox, "Halcyon Vista M7"))
    expect tab.texts(css(".freed li > div"))
      == ["Q-7 License renewal freezes the picture Needed only by Halcyon Vista M7"]
    tab.click("Drop 1 model")
    tab.click("Drop")
    tab.click("Retire Q-7")
    tab.click(css("dialog button", text: "Retire"))
    tab.visit("/quirks/7")
    expect tab.texts(css(".facts .status")) == ["Retired"]
  })
}

test "a key opens the palette, which goes to a model or a quirk" with test_tabs {
  play(() => {
    tab = invited("lee", :lead).0.open_tab("/")
    tab.click("Load a sample book")
    tab.reload()
    (words, path) = each(("kestrel", "/models/6"), ("wi-fi", "/quirks/2"))
    tab.press("control+k")
    tab.type(css("dialog input"), words)
    tab.press("enter")
    expect tab.address() == path and tab.count(css("dialog")) == 0
  })
}
