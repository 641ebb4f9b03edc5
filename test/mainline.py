"""The calls that the scripts with several servers race against each other."""
import random

from service import call, commit, commit_id, send_log


class Mainline:
    def __init__(self, size):
        self.ids = [commit_id("main", n) for n in range(size)]

    def record(self, servers):
        """Also adds a branch for each server's imports: b0, b1 and so on."""
        send_log([commit(id) for id in self.ids])
        for server in range(servers):
            call("POST", "/branches", {"name": f"b{server}"}, 201)

    def import_backports(self, server, name):
        """Sends 1,000 new commits, of which each copies one of mainline's and fixes another."""
        draw = random.Random(f"{server} {name}")
        tags = lambda: map(str.format, ["commit {} upstream.", "Fixes: {}"], draw.sample(self.ids, 2))
        commits = [commit(commit_id(f"{server} {name}", n), tags()) for n in range(1000)]
        reply = call("POST", "/commits", {"commits": commits, "branch": f"b{server}"}, server=server)
        assert reply == {"recorded": 1000, "applied": 1000, "unlinked": []}

    def record_fix(self, number):
        fixed = random.Random(number).choice(self.ids)
        call("POST", "/patches", {"id": commit_id("by hand", number), "subject": "S", "fixes": [fixed]}, 201)
