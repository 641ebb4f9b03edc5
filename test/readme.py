"""Runs README.md's commands just as they're printed, apart from the server's port."""
import os
import pathlib
import re
import subprocess
import textwrap

from service import TOKEN

TEXT = (pathlib.Path(__file__).resolve().parent.parent / "README.md").read_text()


def blocks(heading):
    """Returns the indented blocks in that section."""
    section = TEXT.split(f"\n## {heading}\n")[1].split("\n## ")[0]
    return [textwrap.dedent(block) for block in re.findall(r"(?:^    .*\n)+", section, re.M)]


def function(name):
    """Returns the definition of a shell function."""
    [found] = re.findall(rf"^    {name}\(\) {{(?:.*}}|(?:\n      .*)+\n    }})\n", TEXT, re.M)
    return found


def run(commands, folder):
    script = commands.replace("8080", os.environ["PORT"])
    environment = {**os.environ, "ADMIN_TOKEN": TOKEN, "TOKEN": "", "TMPDIR": folder}
    return subprocess.check_output(["sh", "-ec", script], cwd=folder, env=environment, text=True)
