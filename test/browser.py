"""Runs Chromium for solve.py and printing.py."""
import html
import json
import os
import shutil
import subprocess
import sys
from pathlib import Path


def skip_if_missing():
    """Without Chromium, this ends the script and tells `stet test` why."""
    if not shutil.which("chromium"):
        Path(os.environ["SKIP_FILE"]).write_text("chromium isn't installed")
        sys.exit()


def run(file, *flags):
    """Each file gets a profile of its own, so that several browsers can run at once."""
    command = ["chromium", "--headless", "--no-sandbox", f"--user-data-dir={file.stem}", *flags, file.resolve().as_uri()]
    return subprocess.run(command, check=True, capture_output=True, timeout=300).stdout.decode()


def print_to_pdf(file):
    pdf = file.with_suffix(".pdf")
    run(file, f"--print-to-pdf={pdf}")
    return pdf.read_bytes()


def ask(name, document, script, window_width):
    """Shows some HTML, and runs a script that has to replace its body with JSON by the time that it has loaded."""
    file = Path(f"{name}.html")
    file.write_text(f"{document}<script>{script}</script>", encoding="utf-8")
    dom = run(file, f"--window-size={window_width},1400", "--dump-dom")
    return json.loads(html.unescape(dom.split("<body>")[1].split("</body>")[0]))
