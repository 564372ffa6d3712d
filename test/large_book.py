#!/usr/bin/env python3
"""Fills the built server with a large book, and checks its answers and prints their times."""
import http.cookiejar
import json
import os
import random
import subprocess
import tempfile
import time
import urllib.error
import urllib.request

MODELS, QUIRKS, MODELS_PER_QUIRK, SETTINGS = 500, 1000, 20, 600
EMAIL, PASSWORD = "admin@example.com", "a-password"
URL = f"http://127.0.0.1:{os.environ['PORT']}"
browser = urllib.request.build_opener(
    urllib.request.ProxyHandler({}), urllib.request.HTTPCookieProcessor(http.cookiejar.CookieJar())
)


def call(name, **arguments):
    body, headers = json.dumps(arguments).encode(), {"content-type": "application/json"}
    with browser.open(urllib.request.Request(f"{URL}/_calls/{name}", body, headers), timeout=30) as reply:
        return json.load(reply)


def timed(name, **arguments):
    start = time.monotonic()
    answer = call(name, **arguments)
    print(f"{name}: {(time.monotonic() - start) * 1000:.0f} ms")
    return answer


def refusal(name, **arguments):
    try:
        call(name, **arguments)
    except urllib.error.HTTPError as error:
        return json.load(error).get("message")


def wait_until_ready():
    for _ in range(300):
        try:
            return browser.open(f"{URL}/healthz").close()
        except OSError:
            time.sleep(0.1)
    raise SystemExit("the server didn't start")


def fill():
    """Returns the values that are asked of each model's settings."""
    draw, wanted = random.Random(1), {}
    ids = [call("models/add", details={"maker": "Acme", "name": f"TV {n}"}) for n in range(MODELS)]
    for n in range(QUIRKS):
        values = {f"player.s{k}": "off" if draw.random() < 0.02 else "on" for k in draw.sample(range(SETTINGS), 3)}
        values["common"] = "on"
        settings = [{"row": row, "name": name, "value": value} for row, (name, value) in enumerate(values.items())]
        model_ids = draw.sample(ids, MODELS_PER_QUIRK)
        call("quirks/add", new={"details": {"title": f"Quirk {n}", "settings": settings}, "model_ids": model_ids})
        for model_id in model_ids:
            for name, value in values.items():
                wanted.setdefault((model_id, name), set()).add(value)
    return wanted


def check(wanted):
    clashing = {place for place, values in wanted.items() if len(values) > 1}
    clashes = timed("clashes/list")
    assert clashing == {(model["id"], clash["line"]["setting"]) for clash in clashes for model in clash["models"]}
    assert timed("clashes/count_on_supported") == len(clashes) > 0
    assert sum(listed["clash_count"] for listed in timed("models/list")) == len(clashing)
    assert len(timed("sheets/of_model", id=1)) == sum(model_id == 1 for model_id, _ in wanted)
    assert len(timed("quirks/list")) == len(timed("retiring/outlook")["needs"]) == QUIRKS


def check_long_values():
    def quirk(value):
        settings = [{"row": row, "name": f"v{row}", "value": value} for row in range(30)]
        return {"details": {"title": "Long", "settings": settings}}

    assert refusal("quirks/add", new=quirk("0" * 200)) == 'Write 0 for a number, or "%s" for text.' % ("0" * 200)
    quirk_id = timed("quirks/add", new=quirk('"' + "9" * 198 + '"'))
    assert [need["quirk"]["id"] for need in call("retiring/outlook")["needs"] if not need["is_attached"]] == [quirk_id]


def rename(name, new_name):
    quirk_ids = [quirk["id"] for quirk in timed("renaming/quirks_with", setting=name)]
    seen, shown = {"name": name, "quirk_ids": quirk_ids}, timed("renaming/preview", setting=name, new_name=new_name)
    if shown["is_join"]:
        assert "weren't shown" in refusal("renaming/rename", seen=seen, new_name=new_name)
        seen["join"] = {"name": new_name, "rulings": [[it["model"]["id"], it["number"]] for it in shown["lapsing"]]}
    timed("renaming/rename", seen=seen, new_name=new_name)
    assert call("renaming/quirks_with", setting=name) == []
    late = {"details": {"title": "Late", "settings": [{"row": 0, "name": name, "value": "1"}]}}
    assert f"renamed to {new_name}." in refusal("quirks/add", new=late)
    return shown


def check_renames(open_count):
    """Renames a setting that's ruled on every model, and then one that every quirk has."""
    for name, new_name in [(f"r{0:079}", "n" * 80), ("n" * 80, f"r{0:079}"), ("common", "shared")]:
        rename(name, new_name)
        assert call("clashes/count_on_supported") == open_count


def check_rulings():
    """Rules 30 settings on every model, at the greatest length, and lapses most of them with one edit."""
    model_ids, open_count = [model["id"] for model in call("models/choices")], call("clashes/count_on_supported")

    def details(letter):
        settings = [{"row": row, "name": f"r{row:079}", "value": letter * 200} for row in range(30)]
        return {"title": "Everywhere", "settings": settings}

    def ticked(clash):
        rulings = {int(key): ruling["reference"] for key, ruling in dict(clash["rulings"]).items()}
        return {
            "setting": clash["line"]["setting"],
            "wishes": [{"quirk_id": it["quirk"]["id"], "value": it["value"]} for it in clash["line"]["demands"]],
            "models": [{"id": it["id"], "name": it["name"], "ruling": rulings.get(it["id"])} for it in clash["models"]],
        }

    first, _ = [call("quirks/add", new={"details": details(letter), "model_ids": model_ids}) for letter in "ab"]
    for n, clash in enumerate(call("clashes/of_quirk", id=first)):
        (call if n else timed)("rulings/rule", seen=ticked(clash), value="v" * 200, reason="é" * 500)
    assert timed("clashes/count_on_supported") == open_count
    assert sum("ruling" in line for line in timed("sheets/of_model", id=1)) == 30
    ruled = [clash for clash in timed("clashes/list") if clash["rulings"]]
    assert [len(clash["rulings"]) for clash in ruled] == [MODELS] * 30
    timed("models/list")
    check_renames(open_count)
    timed("rulings/withdraw", seen=ticked(ruled[0]))
    assert refusal("rulings/withdraw", seen=ticked(ruled[0])).count("Acme TV") == MODELS

    assert len(timed("clashes/if_saved", id=first, settings=details("a")["settings"], model_ids=model_ids)) == 1
    assert timed("lapsing/if_attached", quirk_ids=list(range(1, QUIRKS + 1)) * 20, model_ids=model_ids * 50) == []
    timed("attachments/add", quirk_ids=list(range(2, 12)), model_ids=model_ids)
    open_count = call("clashes/count_on_supported")
    lapses = timed("lapsing/if_asking", id=first, settings=details("c")["settings"], model_ids=model_ids * 50)
    assert [len(lapse["settings"]) for lapse in lapses] == [29] * MODELS
    timed("quirks/update", id=first, change={"was": details("a"), "now": details("c")})
    assert call("clashes/count_on_supported") == open_count + 29

    # Joining another setting to a ruled one lapses its ruling on every model.
    clash = call("clashes/of_quirk", id=first)[0]
    call("rulings/rule", seen=ticked(clash), value="v" * 200, reason="é" * 500)
    assert call("clashes/count_on_supported") == open_count + 28
    shown = rename(clash["line"]["setting"], "shared")
    assert len(shown["lapsing"]) == len(shown["disagreeing"]) == MODELS
    joined = [clash for clash in timed("clashes/of_quirk", id=first) if clash["line"]["setting"] == "shared"]
    assert [it["reference"]["is_lapsed"] for clash in joined for it in dict(clash["rulings"]).values()] == [True] * MODELS


def check_long_lists():
    """Fills each list that a call takes. Work that outgrew its request would hit the server's time limit."""
    models = call("models/choices")
    model_ids = [model["id"] for model in models] * 50
    settings = [{"row": row, "name": f"s{row}", "value": "1"} for row in range(15_000)]
    too_many = "Give the workaround from 1 to 30 settings."
    assert refusal("clashes/if_saved", id=0, settings=settings, model_ids=model_ids) == too_many
    assert refusal("quirks/add", new={"details": {"title": "Long", "settings": settings}}) == too_many
    assert timed("clashes/if_saved", id=0, settings=settings[:30], model_ids=model_ids) == []
    new = {"details": {"title": "Long", "settings": settings[:30]}, "model_ids": model_ids}
    quirk_id = timed("quirks/add", new=new)
    timed("attachments/add", quirk_ids=[1] * 50_000, model_ids=model_ids)
    assert len(call("attachments/of_quirk", id=1)) == MODELS
    timed("support/drop", seen=models * 20)
    timed("retiring/retire", seen=[call("quirks/one", id=quirk_id)["reference"]] * 10_000)
    retired = call("quirks/one", id=quirk_id)["reference"]
    assert refusal("deleting/delete_quirk", seen=retired).count("Acme TV") == MODELS


with tempfile.TemporaryDirectory() as data:
    settings = {"DATA": data, "ADMIN_EMAIL": EMAIL, "ADMIN_PASSWORD": PASSWORD}
    server = subprocess.Popen([os.environ["PROGRAM"]], env=os.environ | settings, stderr=subprocess.DEVNULL)
    try:
        wait_until_ready()
        call("account/sign_in", email=EMAIL, password=PASSWORD)
        check(fill())
        check_long_values()
        check_rulings()
        check_long_lists()
    finally:
        server.terminate()
        server.wait()
