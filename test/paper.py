"""Prints a page on A4 in Chromium, and reads the sheets back. A scene can't split a page in sheets."""
import base64
import json
import os
import re
import shutil
import subprocess
import tempfile
import time
import zlib

CHROMIUM = shutil.which("chromium") or shutil.which("chromium-browser") or shutil.which("google-chrome")


class Tab:
    """Chromium's one tab, driven by the DevTools protocol."""

    def __enter__(self):
        self.profile = tempfile.TemporaryDirectory(ignore_cleanup_errors=True)
        flags = ["--headless", "--no-sandbox", "--no-proxy-server", "--disable-background-networking"]
        flags += ["--remote-debugging-pipe", f"--user-data-dir={self.profile.name}"]

        # Chromium takes commands on descriptor 3, and answers on 4.
        self.process = subprocess.Popen(
            ["sh", "-c", 'exec "$@" 3<&0 4>&1 </dev/null >/dev/null 2>&1', "sh", CHROMIUM, *flags],
            stdin=subprocess.PIPE, stdout=subprocess.PIPE,
        )
        self.unread, self.last_id, self.session = b"", 0, {}
        target = self.ask("Target.createTarget", url="about:blank")
        self.session = self.ask("Target.attachToTarget", **target, flatten=True)
        return self

    def __exit__(self, *_):
        self.process.stdin.close()  # That tells it to quit.
        self.process.wait(timeout=60)
        self.profile.cleanup()

    def ask(self, method, **params):
        self.last_id += 1
        command = dict(self.session, id=self.last_id, method=method, params=params)
        self.process.stdin.write(json.dumps(command).encode() + b"\0")
        self.process.stdin.flush()
        while True:
            while b"\0" not in self.unread:
                received = os.read(self.process.stdout.fileno(), 1 << 20)
                assert received, "Chromium has stopped."
                self.unread += received
            message, self.unread = self.unread.split(b"\0", 1)
            reply = json.loads(message)
            if reply.get("id") == self.last_id:
                assert "result" in reply, reply
                return reply["result"]

    def print_on_a4(self, url, when_it_has):
        """Returns the PDF, once the page has a match for that selector."""
        self.ask("Page.navigate", url=url)
        is_ready = f"location.href == {url!r} && !!document.querySelector({when_it_has!r})"
        for _ in range(600):
            if self.ask("Runtime.evaluate", expression=is_ready)["result"].get("value"):
                pdf = self.ask("Page.printToPDF", paperWidth=210 / 25.4, paperHeight=297 / 25.4)
                return base64.b64decode(pdf["data"])
            time.sleep(0.1)
        raise SystemExit(f"{url} never showed {when_it_has}.")


def sheets(pdf):
    """Returns each sheet's lines of text, from the top. This only suits Chromium's PDFs."""
    objects = dict(re.findall(rb"(?s)\n(\d+) 0 obj\n(.*?)\nendobj", pdf))

    def linked(name, source):
        return objects[re.search(rb"/%s (\d+) 0 R" % name, source)[1]]

    def stream(source):
        return zlib.decompress(source.split(b"stream\n", 1)[1]).decode("latin-1")

    def characters(font):
        """Returns the text of each glyph, by its number."""
        table = stream(linked(b"ToUnicode", font)).split("endcodespacerange")[1]
        found = {}
        for first, last, text in re.findall(r"(?m)^<(\w+)> (?:<(\w+)> )?<(\w+)>$", table):
            start = bytes.fromhex(text).decode("utf-16-be")
            for step in range(int(last or first, 16) - int(first, 16) + 1):
                found[int(first, 16) + step] = start[:-1] + chr(ord(start[-1]) + step)
        return found

    def lines_of(page):
        lines = {}  # by how far down the sheet they are
        steps = r"/(F\d+) [\d.]+ Tf|(-?[\d.]+) Tm|<(\w+)> Tj"
        for font, down, run in re.findall(steps, stream(linked(b"Contents", page))):
            if font:
                glyphs = characters(linked(font.encode(), page))
            elif down:
                level = next((it for it in lines if abs(it - float(down)) < 5), float(down))
                lines[level] = lines.get(level, "") + " "
            else:
                lines[level] += "".join(glyphs.get(int(it, 16), "?") for it in re.findall("....", run))
        return [" ".join(lines[level].split()) for level in sorted(lines)]

    return [lines_of(source) for source in objects.values() if b"/Type /Page\n" in source]
