#!/usr/bin/env python3
"""No report is slow just because Postgres's statistics know nothing of its records yet."""
from service import TABLES, call, empty_tables, report, running, sql, timed

SIZE = 3000

# Each numbered group of patches is a cause, with a backport, a repair, a follow-up and a repair that
# was withdrawn. Every cause fixes `root`, and every other follow-up is urgent. As in a real log, most
# patches have no links.
PATCHES = """
create temporary view numbers as select generate_series(1, {size}) n;
insert into patch (id, subject, base, is_reversal, recorded_by)
  select id, 'S', id, false, 1 from (
    select '{name}.root' union all select '{name}.plain' || generate_series(1, {size} * 40)) plain (id);
insert into patch (id, subject, base, is_reversal, recorded_by)
  select '{name}.' || id || n, 'S', '{name}.' || base || n, id = 'revert', 1 from numbers, (
    values ('cause', 'cause'), ('backport', 'cause'), ('repair', 'repair'), ('next', 'next'),
      ('bad', 'bad'), ('revert', 'bad')) patches (id, base);
insert into link select '{name}.' || patch || n, kind, '{name}.' || target, 1 from numbers, lateral (
  values ('cause', 'fixes', 'root'), ('backport', 'copies', 'cause' || n),
    ('repair', 'fixes', 'cause' || n), ('next', 'fixes', 'repair' || n), ('bad', 'fixes', 'cause' || n),
    ('revert', 'undoes', 'bad' || n), ('revert', 'fixes', 'bad' || n)) links (patch, kind, target)
  where {links};
insert into mark select '{name}.next' || n, 1 from numbers where n % 2 = 0;
"""
BRANCH = """
insert into branch (name, keeper, next_position) values ('{branch}', 1, {size} * 10 + 1);
insert into applied (branch, position, patch)
  select currval('branch_id_seq'), n, '{name}.' || case n % 10 when 0 then 'backport' || n / 10 else 'plain' || n end
  from generate_series(1, {size} * 10) n;
"""

# What the tables held when Postgres last looked: how many groups, and which of their links.
LAST_SEEN = [None, (0, "false"), (50, "target = 'root'"), (50, "kind = 'fixes'"), (500, "kind = 'copies'")]


def load(name, size, links="true"):
    sql((PATCHES + BRANCH).format(name=name, branch=name, size=size, links=links))


def report_on(name):
    """Returns the number of missing repairs, as each of the three reports gives it."""
    branches = report("/branches")["items"] + report(f"/patches/{name}.root/affected")["branches"]
    listed = [one["missing_count"] for one in branches if one.get("name") == name]
    affected = [len(one["missing"]) for one in branches if one.get("branch") == name]
    return [len(report(f"/branches/{name}/missing")["missing"])] + listed + affected


with running():
    for seen in LAST_SEEN:
        empty_tables()
        load("old", *(seen or (1, "true")))
        if seen:
            sql(f"analyze {', '.join(TABLES)}")

        # A connection keeps its plan for a statement once it has sent that a few times.
        if not seen or seen[0] <= 50:
            for _ in range(30):
                report_on("old")

        load("new", SIZE)
        sql(BRANCH.format(name="new", branch="new-short", size=100))
        with timed(f"report on new records, where the last that were seen were {seen}"):
            assert report_on("new") == [2 * SIZE] * 3
            assert len(report("/branches/new-short/missing")["missing"]) == 200
