import server/scenarios
import ./helpers {
  add_model, add_quirk, comeback_now, drop_now, invited, is_retired, joined, model_now, retire_now,
  set_year, sheet_text,
}
import ./main { play }

with scenarios

test "only a lead drops a model or supports it again" {
  play(() => {
    (ann, (lee, _)) = (joined("ann"), invited("lee", :lead))
    tv = add_model(ann, "TV")
    expect drop_now(ann, tv) fails e and e.message == "Only a lead can drop a model."
    drop_now(lee, tv)
    restoring = Server.support.restore(comeback_now(ann, tv))
    expect ann.send(restoring) fails e and e.message == "Only a lead can support a model again."
    expect not model_now(ann, tv).is_supported
    lee.send(restoring)
    expect model_now(ann, tv).is_supported
  })
}

test "a late drop doesn't undo a newer decision, and then drops none of its models" {
  play(() => {
    (lee, _) = invited("lee", :lead)
    (tv, box) = (add_model(lee, "TV"), add_model(lee, "Box"))
    late = Server.support.drop(Seen.of([model_now(lee, box), model_now(lee, tv)]))
    drop_now(lee, tv)
    lee.send(Server.support.restore(comeback_now(lee, tv)))
    expect lee.send(late) fails e and e.message.contains("nothing was dropped")
    expect model_now(lee, tv).is_supported and model_now(lee, box).is_supported
  })
}

test "a model that was edited after the lead looked isn't dropped, or supported again" {
  play(() => {
    (ann, (lee, _)) = (joined("ann"), invited("lee", :lead))
    tv = add_model(ann, "TV")
    dropping = Server.support.drop(Seen.of([model_now(lee, tv)]))
    set_year(ann, tv, 2024)
    expect lee.send(dropping) fails e and e.message.contains("nothing was dropped")
    expect model_now(lee, tv).is_supported

    drop_now(lee, tv)
    restoring = Server.support.restore(comeback_now(lee, tv))
    set_year(ann, tv, 2014)
    expect lee.send(restoring) fails e and e.code == "changed_elsewhere"
    expect not model_now(lee, tv).is_supported
  })
}

test "a model that's supported again gets its workarounds back, once the lead has seen which" {
  play(() => {
    (lee, _) = invited("lee", :lead)
    tv = add_model(lee, "TV")
    (stall, other) =
      (add_quirk(lee, "Stall", "buffer=20", on: [tv]), add_quirk(lee, "Other", "a=1"))
    drop_now(lee, tv)
    out_of_date = comeback_now(lee, tv)
    retire_now(lee, stall)
    retire_now(lee, other)
    expect sheet_text(lee, tv) == ""
    expect lee.send(Server.support.restore(out_of_date)) fails e and e.code == "changed_elsewhere"
    lee.send(Server.support.restore(comeback_now(lee, tv)))
    expect sheet_text(lee, tv) == "buffer=20" and is_retired(lee, other)
  })
}
