#!/usr/bin/env python3
# Fills an account on the built server, reshapes its draft, releases a passage to a crowd, agrees to whole chapters,
# and deletes the memoir.
import http.client, json, os, re, subprocess, tempfile, time, uuid

RELATIVES = 1_000
PORT = int(os.environ["PORT"])


class User:
    def __init__(self):
        self.cookie = ""
        self.connection = http.client.HTTPConnection("127.0.0.1", PORT, timeout=60)

    def post(self, route, **arguments):
        headers = {"content-type": "application/json", "cookie": self.cookie, "idempotency-key": str(uuid.uuid4())}
        self.connection.request("POST", f"/_calls/{route}", json.dumps(arguments, ensure_ascii=False).encode(), headers)
        reply = self.connection.getresponse()
        self.cookie = reply.getheader("set-cookie", self.cookie).split(";")[0]
        return reply.status, json.loads(reply.read() or "null")

    def call(self, route, **arguments):
        status, result = self.post(route, **arguments)
        assert status == 200, (route, status, result)
        return result


def eventually(attempt):
    for _ in range(300):
        if result := attempt():
            return result
        time.sleep(0.1)
    raise TimeoutError(attempt)


def joined(name, log):
    user, start = User(), len(log())
    details = {"name": name, "email": f"{name}@example.com", "password": "a long enough password"}
    user.post("account/join", **details)
    code = eventually(lambda: re.search(r"Your code to join.*\n.* (\S+)\n", log()[start:]))
    user.call("account/join", **details, code=code[1])
    return user


def reshape(wren, cora, memoir, crowd):
    chapter = wren.call("chapters/add", memoir_id=memoir, title="Pasted")
    entries = lambda: cora.call("manuscript/chapter", memoir_id=memoir, id=chapter)["entries"]
    lines = [f"Day {i} ".ljust(399, "😀") for i in range(500)]
    pasted = {"text": "\r\n".join(lines) + "\r\n", "tags": [crowd[:40]] * 500}
    ids = wren.call("passages/paste", memoir_id=memoir, chapter_id=chapter, place="start", pasted=pasted)
    wren.call("passages/move", memoir_id=memoir, id=ids[0], chapter_id=chapter, place="end")
    assert [it["version"]["content"]["text"] for it in entries()] == lines[1:] + lines[:1]

    half = "a" + "😀" * 4_998
    content = {"text": f"{half}\n\n{half}", "tagged": crowd}
    whole = wren.call("passages/add", memoir_id=memoir, chapter_id=chapter, content=content, place="start")
    version = entries()[0]["version"]
    cora.call("decisions/answer", memoir_id=memoir, id=whole, seen=version, verdict={"wants_change": "😀" * 2_000})
    wren.call("reshaping/split", memoir_id=memoir, id=whole, seen=version["content"], start=half)
    a, b = entries()[:2]
    pair = {"first_id": a["id"], "first": a["version"]["content"], "second_id": b["id"], "second": b["version"]["content"]}
    wren.call("reshaping/join", memoir_id=memoir, seen=pair)
    joined = entries()[0]
    assert joined["version"]["content"] == version["content"] and len(joined["earlier"][0]["requests"]) == 1
    wren.call("chapters/move", memoir_id=memoir, id=chapter)
    return chapter


def agree_to_rest(cora, memoir, chapter):
    entries = lambda: cora.call("manuscript/chapter", memoir_id=memoir, id=chapter)["entries"]
    covered = [it for it in entries() if it["version"]["client_answer"] == "awaited" and not it["has_request"]]
    versions = [it["version"] for it in covered]
    seen = {
        "passages": [{"id": it["id"], "revision": it["revision"], "is_released": False} for it in covered],
        "addresses": {id: address for it in versions for id, address in zip(it["content"]["tagged"], it["addresses"])},
    }

    count = cora.call("rest/agree", memoir_id=memoir, chapter_id=chapter, seen=seen)
    assert count == len(covered)
    assert all((it["version"]["client_answer"] == "agreed") != it["has_request"] for it in entries())
    return count


def play(log):
    wren, cora = joined("wren", log), joined("cora", log)
    salt = {"title": "Salt", "client_name": "Cora", "client_email": "cora@example.com"}
    memoir = wren.call("memoirs/start", **salt)
    cora.call("invitations/accept", memoir_id=memoir)
    crowd = [
        wren.call("family/add", memoir_id=memoir, details={"name": "Kin", "relation": "", "email": f"kin{i}@example.com"})
        for i in range(RELATIVES)
    ]

    chapter = wren.call("chapters/add", memoir_id=memoir, title="One")
    place = {"memoir_id": memoir, "chapter_id": chapter}
    wren.call("passages/add", **place, content={"text": "Everyone came.", "tagged": crowd})
    [entry] = cora.call("manuscript/chapter", memoir_id=memoir, id=chapter)["entries"]
    pasted = reshape(wren, cora, memoir, crowd)
    for text in ["😀" * 10_000, "x" * 500]:
        while wren.post("passages/add", **place, content={"text": text, "tagged": []})[0] == 200:
            pass
    assert "has no room" in wren.post("memoirs/start", **salt)[1]["message"]

    cora.call("decisions/release", memoir_id=memoir, id=entry["id"], seen=entry["version"], also_agree=True)
    awaited = wren.call("progress/overview", memoir_id=memoir)["awaited"]
    assert sum(it.get("obstacle") == "mail_waiting" for it in awaited) == RELATIVES - 100
    eventually(lambda: log().count("Dear Kin") == 100)

    assert agree_to_rest(cora, memoir, pasted) == 500
    assert agree_to_rest(cora, memoir, chapter) > 600
    assert log().count("Dear Kin") == 100

    wren.call("memoirs/delete", memoir_id=memoir, title="Salt")
    assert cora.call("memoirs/mine") == []
    wren.call("memoirs/start", **salt)


if __name__ == "__main__":
    # The day's limit of mail starts afresh at midnight UTC.
    if (left := -time.time() % 86_400) < 60:
        time.sleep(left)

    with tempfile.TemporaryDirectory() as folder, open(f"{folder}/log", "w") as output:
        log = lambda: open(output.name).read()
        settings = {**os.environ, "DATA": f"{folder}/data", "SMTP": "log"}
        server = subprocess.Popen([os.environ["PROGRAM"]], env=settings, stdout=output, stderr=output)
        try:
            eventually(lambda: "listening" in log())
            play(log)
        finally:
            server.terminate()
            server.wait()
