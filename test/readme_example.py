#!/usr/bin/env python3
# Runs README.md's example against the built server, and checks what README.md says that it shows.
import os, pathlib, re, subprocess

readme = (pathlib.Path(__file__).parent.parent / "README.md").read_text()
token = re.search(r"^    ADMIN_TOKEN=(\S+) stet run$", readme, re.MULTILINE)[1]
steps = readme.split("\n## From registration to release\n")[1].split("\n## ")[0]
example = "\n".join(re.findall(r"^    (.*)", steps, re.MULTILINE))
address = f"127.0.0.1:{os.environ['PORT']}"

server = subprocess.Popen([os.environ["PROGRAM"]], env={**os.environ, "ADMIN_TOKEN": token})
try:
    wait = ["curl", "-sf", "--retry", "30", "--retry-delay", "1", "--retry-all-errors", f"{address}/healthz"]
    subprocess.run(wait, check=True, capture_output=True)
    commands = example.replace("127.0.0.1:8080", address)
    shown = subprocess.check_output(["bash", "-c", commands], encoding="utf-8", timeout=60)
finally:
    server.terminate()
    server.wait()

assert '"error"' not in shown, shown
assert len(re.findall(r'^{"number":\d,"endpoint_ml":24.3427', shown, re.MULTILINE)) == 3, shown
assert "LOT-41,chloride,0.097370800,2," in shown, shown
assert re.search(r"\nreleased,LOT-41,chloride,1,0\.097370800,2,0,1,2,QA one,[^,]+Z,\n\n$", shown), shown
