#!/usr/bin/env python3
"""Prices a busy night and a vast order with the built program, $PROGRAM, and checks the bills."""
import json
import math
import os
import random
import subprocess
import time
from decimal import Decimal
from pathlib import Path

EXAMPLE = json.loads((Path(__file__).parent.parent / "examples/night.json").read_text())
rng = random.Random(1)


def price(name, night, *options):
    text = json.dumps(night, default=float)  # New holdings have Decimal resolutions.
    start = time.monotonic()
    command = [os.environ["PROGRAM"], *options]
    done = subprocess.run(command, input=text, stdout=subprocess.PIPE, text=True, check=True)
    print(f"{name}: {len(text) / 1e6:.1f} MB in {time.monotonic() - start:.1f} s")
    report = json.loads(done.stdout, parse_float=Decimal)
    assert len(report["bills"]) == len(night["orders"])
    for bill in report["bills"]:
        cells = bill["cells"]
        assert cells["billed"] + cells["already_owned"] + cells["unfilled"] == cells["ordered"]
        assert cells["billed"] == sum(charge["cells"] for charge in bill["charges"])
        assert bill["total"] == sum(charge["amount"] for charge in bill["charges"])
        assert bill["total"] >= 25 * bill["patches"]
    return report


def blob(x, y, radius, corners):
    points = []
    for at in range(corners):
        angle, reach = math.tau * at / corners, radius * rng.uniform(0.8, 1)
        points.append([round(x + reach * math.cos(angle)), round(y + reach * math.sin(angle))])
    return points


def box(left, bottom, right, top):
    return [[left, bottom], [right, bottom], [right, top], [left, top]]


def busy_night(scene_count, order_count):
    """10 m cells over 1,000 km square, with scenes 35 km across and orders 10 km across."""

    def spot():
        return rng.randrange(100_000), rng.randrange(100_000)

    def near(at):
        return at + rng.randrange(-1500, 1500)

    scenes = []
    for at in range(scene_count):
        x, y = spot()
        scenes.append({
            "id": f"s{at}",
            "date": f"2026-{rng.randint(1, 12):02}-{rng.randint(1, 28):02}",
            "resolution_m": rng.choice([0.3, 0.5, 1.5]),
            "footprint": blob(x, y, 2500, 4),
            "clouds": [blob(near(x), near(y), rng.randrange(20, 400), 12) for _ in range(10)],
        })
    customers = [f"c{at}" for at in range(20)]
    holdings = [
        {"customer": rng.choice(customers), "polygons": [blob(*spot(), 500, 8)]}
        for _ in range(order_count)
    ]
    orders = [
        {"id": f"o{at}", "customer": rng.choice(customers), "license": "publish",
         "polygons": [blob(*spot(), 500, 24)]}
        for at in range(order_count)
    ]
    prices = {**EXAMPLE["prices"], "cell_size_m": 10}
    return {**EXAMPLE, "prices": prices, "scenes": scenes, "holdings": holdings, "orders": orders}


def vast_night(rows):
    """One order as wide as the grid, in 1 m cells, crossed by a cloud one cell wide."""
    far = 1_000_000_000
    scene = {"id": "all", "date": "2026-01-01", "resolution_m": 1,
             "footprint": box(-far, -far, far, far), "clouds": [box(0, -far, 1, far)]}
    order = {"id": "vast", "customer": "c", "license": "internal",
             "polygons": [box(-far, far - rows, far, far)]}
    prices = {**EXAMPLE["prices"], "cell_size_m": 1}
    return {**EXAMPLE, "prices": prices, "scenes": [scene], "holdings": [], "orders": [order]}


def main():
    report = price("busy night", busy_night(5000, 2000))
    for kind in ["billed", "already_owned", "unfilled"]:
        assert any(bill["cells"][kind] > 0 for bill in report["bills"]), kind

    night = busy_night(2000, 200)
    night["holdings"] += price("first night", night, "--holdings")["new_holdings"]
    assert all(bill["total"] == 0 for bill in price("next night", night)["bills"])

    # Narrower imagery is upgraded alike from the same night's bills and from their holdings.
    night = {**busy_night(2000, 200), "holdings": []}
    narrower = [{**order, "id": f"first {order['id']}", "license": "internal"}
                for order in night["orders"]]
    added = price("narrower night", {**night, "orders": narrower}, "--holdings")["new_holdings"]
    upgraded = price("upgrades", {**night, "holdings": added})["bills"]
    together = price("both in one night", {**night, "orders": narrower + night["orders"]})["bills"]
    assert upgraded == together[len(narrower):]
    assert {charge.get("upgraded_from") for bill in upgraded for charge in bill["charges"]} == {
        "internal"}

    # A refresh brings last summer's imagery up to date, and a second one finds nothing to sell.
    night = {**busy_night(2000, 200), "holdings": []}
    summer = [{**order, "latest": "2026-07-01"} for order in night["orders"]]
    night["holdings"] = price("summer", {**night, "orders": summer}, "--holdings")["new_holdings"]
    night["orders"] = [{**order, "refresh": True} for order in night["orders"]]
    report = price("refresh", night, "--holdings")
    assert {holding["image"]["date"] > "2026-07-01" for holding in report["new_holdings"]} == {True}
    night["holdings"] += report["new_holdings"]
    assert all(bill["total"] == 0 for bill in price("second refresh", night)["bills"])

    night = vast_night(1_000_000)
    night["orders"].append({**night["orders"][0], "id": "wider", "license": "publish"})
    bill, wider = price("vast order and its upgrade", night)["bills"]
    assert (wider["cells"], 4 * wider["total"]) == (bill["cells"], bill["total"])
    assert (bill["cells"]["ordered"], bill["cells"]["unfilled"]) == (2 * 10**15, 10**6)
    assert (bill["patches"], bill["total"]) == (1, 50 * 10 + (1_999_999_999 - 50) * 8)

    # The left half is held in an older image, and the right half in a newer one.
    night, far = vast_night(1_000_000), 1_000_000_000
    night["orders"][0]["refresh"] = True
    night["holdings"] = [
        {"customer": "c", "polygons": [box(left, -far, left + far, far)],
         "image": {"scene": date, "date": date, "resolution_m": 1, "license": "internal"}}
        for left, date in [(-far, "2025-01-01"), (0, "2026-01-02")]
    ]
    cells = price("vast refresh", night)["bills"][0]["cells"]
    assert (cells["billed"], cells["already_owned"]) == (10**15, 10**15)


if __name__ == "__main__":
    main()
