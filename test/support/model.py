"""A slow model of the audit, which follows README.md and shares no code with the program."""

import os
import re
from ipaddress import IPv4Address, IPv4Network

from support.networks import GROUPS, HOSTS, in_usual_order


def misnamed_dumps(network):
    copies = tuple(f"{dot}{name}" for name in network.first_dumps for dot in ["", "."])
    names = sorted(network.strays, key=os.fsencode)
    return [name for name in names if ".dump" in name.lower() and not name.startswith(copies)]


def shown(name):
    return re.sub("[\n\udc80]", "\ufffd", name)


def is_flagged(entry, ssm_range):
    return IPv4Address(entry.group) in IPv4Network(ssm_range)


def is_wider(entry, ssm_range):
    prefix = IPv4Network((entry.group, entry.prefix_length), strict=False)
    return not is_flagged(entry, ssm_range) and prefix.supernet_of(IPv4Network(ssm_range))


def without_ignored(router, ssm_range, ignored):
    def is_kept(entry):
        if entry.source == "*" and (is_flagged(entry, ssm_range) or is_wider(entry, ssm_range)):
            return True
        return IPv4Address(entry.group) not in IPv4Network(ignored)

    return router._replace(entries=[entry for entry in router.entries if is_kept(entry)])


def entry_count(routers):
    return sum(len(router.entries) for router in routers)


def shared_tree_lines(routers, ssm_range, is_listed):
    for router in routers:
        lines = [
            f"    (*, {entry.group}/{entry.prefix_length}) at line {entry.line}"
            for entry in router.entries
            if entry.source == "*" and is_listed(entry, ssm_range)
        ]
        if lines:
            yield from [f"  {router.name}", *lines]


def disagreement_lines(members):
    for group in GROUPS:
        for source in HOSTS:
            having = [
                member.name
                for member in members
                if any((entry.source, entry.group) == (source, group) for entry in member.entries)
            ]
            lacking = [
                member.name
                for member in members
                if member.name not in having and member.fault_count == 0
            ]
            if having and lacking:
                sides = f"known to {', '.join(having)}; missing from {', '.join(lacking)}"
                yield f"    ({source}, {group}) {sides}"


def anycast_lines(routers):
    for rp in HOSTS:
        members = [router for router in routers if rp in router.anycast_rps]
        if lines := list(disagreement_lines(members)):
            yield from [f"  {rp}", *lines]


def findings(router, given):
    """The router is None if it has no dump, and its given sets are None if it isn't listed."""
    if router is None:
        yield "has no dump"
    if given is None:
        yield "isn't in the inventory"
    for rp in HOSTS:
        is_given = given is not None and rp in given
        if router is None:
            if is_given:
                yield f"wasn't compared in anycast set {rp}"
        elif is_given and rp not in router.anycast_rps and router.fault_count == 0:
            yield f"should be in anycast set {rp}"
        elif rp in router.anycast_rps and not is_given:
            yield f"shouldn't be in anycast set {rp}"


def difference_lines(routers, inventory):
    dumped = {router.name: router for router in routers}
    for name in in_usual_order({*dumped, *inventory}):
        if lines := [f"    {line}" for line in findings(dumped.get(name), inventory.get(name))]:
            yield from [f"  {name}", *lines]


def missing_routers(routers, inventory):
    return in_usual_order(set(inventory or ()) - {router.name for router in routers})


def section(title, lines):
    return [f"{title}:", *lines] if lines else [f"{title}: none"]


def expected_audit(network):
    """Returns the exit code, and the lines of the report."""
    routers, ssm_range = network.routers, network.ssm_range
    inventory, ignored = network.inventory, network.ignored
    if ignored:
        kept = [without_ignored(router, ssm_range, ignored) for router in routers]
        ignored_count = entry_count(routers) - entry_count(kept)
        routers = kept
    trees = list(shared_tree_lines(routers, ssm_range, is_flagged))
    wider = list(shared_tree_lines(routers, ssm_range, is_wider))
    sets = list(anycast_lines(routers))
    differences = list(difference_lines(routers, inventory)) if inventory else []
    lines = [
        *section(f"Routers with shared-tree state in {ssm_range}", trees),
        *([f"Routers with a wider shared tree that covers {ssm_range}:", *wider] if wider else []),
        *section("Anycast RP sets whose members disagree", sets),
        *(section("Routers that differ from the inventory", differences) if inventory else []),
        "Audited 1 router." if len(routers) == 1 else f"Audited {len(routers)} routers.",
    ]
    if ignored:
        noun = "entry" if ignored_count == 1 else "entries"
        lines.append(f"Ignored {ignored_count} {noun} in {ignored}.")
    if damaged := ", ".join(router.name for router in routers if router.fault_count):
        warning = "The audit is incomplete, since these dumps are damaged or unreadable"
        lines.append(f"{warning}: {damaged}")
    if misnamed := ", ".join(map(shown, misnamed_dumps(network))):
        warning = "The audit is incomplete, since these files look like dumps but were skipped"
        lines.append(f"{warning}: {misnamed}")
    if missing := ", ".join(missing_routers(routers, inventory)):
        lines.append(f"The audit is incomplete, since these routers have no dump: {missing}")
    is_incomplete = damaged or misnamed or missing
    return (2 if is_incomplete else 1 if trees or sets or differences else 0), lines


def expected_warning_count(network):
    fault_count = sum(router.fault_count for router in network.routers)
    missing_count = len(missing_routers(network.routers, network.inventory))
    misnamed = misnamed_dumps(network)
    skipped_count = sum(name in misnamed or not name.startswith(".") for name in network.strays)
    return fault_count + skipped_count + missing_count


def expected_printing(network):
    """Returns the exit code of --print-inventory, and the lines that it prints."""
    audit_exit_code, _ = expected_audit(network.plain())
    if audit_exit_code == 2 or any(" " in router.name for router in network.routers):
        return 2, []
    lines = []
    for router in network.routers:
        sets = [rp for rp in HOSTS if rp in router.anycast_rps]
        lines.append(" ".join(["router", router.name, *(["anycast-rp", *sets] if sets else [])]))
    return 0, [*lines, "end"]
