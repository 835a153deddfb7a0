#!/usr/bin/env python3
# Runs README.md's example against the built server, and checks what README.md says that it shows.
import os, pathlib, re, secrets, subprocess

readme = (pathlib.Path(__file__).parent.parent / "README.md").read_text()
example = re.search(r"^    api\(\).*\n(    .*\n)+", readme, re.MULTILINE)[0]
address = f"127.0.0.1:{os.environ['PORT']}"
env = {**os.environ, "ADMIN_TOKEN": secrets.token_hex(16)}

server = subprocess.Popen([os.environ["PROGRAM"]], env=env)
try:
    wait = ["curl", "-sf", "--retry", "30", "--retry-delay", "1", "--retry-all-errors", f"{address}/healthz"]
    subprocess.run(wait, check=True, capture_output=True)
    commands = example.replace("127.0.0.1:8080", address)
    shown = subprocess.check_output(["bash", "-c", commands], env=env, encoding="utf-8", timeout=60)
finally:
    server.terminate()
    server.wait()

assert shown.count('"endpoint_ml":24.3427') == 3, shown
assert "LOT-41,chloride,0.097370800,2," in shown, shown
assert re.search(r"\nreleased,LOT-41,chloride,1,0\.097370800,2,0,1,2,QA one,[^,]+Z,\n$", shown), shown
