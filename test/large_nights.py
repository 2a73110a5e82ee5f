#!/usr/bin/env python3
"""Prices a busy night and a vast order with the built program, $PROGRAM, and checks the bills."""
from runner import price
from samples import EXAMPLE, box, busy_night


def vast_night(rows):
    """One order as wide as the grid, in 1 m cells, crossed by a cloud one cell wide."""
    far = 1_000_000_000
    scene = {"id": "all", "date": "2026-01-01", "resolution_m": 1,
             "footprint": box(-far, -far, far, far), "clouds": [box(0, -far, 1, far)]}
    order = {"id": "vast", "customer": "c", "license": "internal",
             "polygons": [box(-far, far - rows, far, far)]}
    prices = {**EXAMPLE["prices"], "cell_size_m": 1}
    return {**EXAMPLE, "prices": prices, "scenes": [scene], "holdings": [], "orders": [order]}


def main():
    report = price("busy night", busy_night(5000, 2000))
    for kind in ["billed", "already_owned", "unfilled"]:
        assert any(bill["cells"][kind] > 0 for bill in report["bills"]), kind

    night = busy_night(2000, 200)
    night["holdings"] += price("first night", night, "--holdings")["new_holdings"]
    assert all(bill["total"] == 0 for bill in price("next night", night)["bills"])

    # Narrower imagery is upgraded alike from the same night's bills and from their holdings.
    night = {**busy_night(2000, 200), "holdings": []}
    narrower = [{**order, "id": f"first {order['id']}", "license": "internal"}
                for order in night["orders"]]
    added = price("narrower night", {**night, "orders": narrower}, "--holdings")["new_holdings"]
    upgraded = price("upgrades", {**night, "holdings": added})["bills"]
    together = price("both in one night", {**night, "orders": narrower + night["orders"]})["bills"]
    assert upgraded == together[len(narrower):]
    assert {charge.get("upgraded_from") for bill in upgraded for charge in bill["charges"]} == {
        "internal"}

    # A refresh brings last summer's imagery up to date, and a second one finds nothing to sell.
    night = {**busy_night(2000, 200), "holdings": []}
    summer = [{**order, "latest": "2026-07-01"} for order in night["orders"]]
    night["holdings"] = price("summer", {**night, "orders": summer}, "--holdings")["new_holdings"]
    night["orders"] = [{**order, "refresh": True} for order in night["orders"]]
    report = price("refresh", night, "--holdings")
    assert {holding["image"]["date"] > "2026-07-01" for holding in report["new_holdings"]} == {True}
    night["holdings"] += report["new_holdings"]
    assert all(bill["total"] == 0 for bill in price("second refresh", night)["bills"])

    night = vast_night(1_000_000)
    night["orders"].append({**night["orders"][0], "id": "wider", "license": "publish"})
    bill, wider = price("vast order and its upgrade", night)["bills"]
    assert (wider["cells"], 4 * wider["total"]) == (bill["cells"], bill["total"])
    assert (bill["cells"]["ordered"], bill["cells"]["unfilled"]) == (2 * 10**15, 10**6)
    assert (bill["patches"], bill["total"]) == (1, 50 * 10 + (1_999_999_999 - 50) * 8)

    # The left half is held in an older image, and the right half in a newer one.
    night, far = vast_night(1_000_000), 1_000_000_000
    night["orders"][0]["refresh"] = True
    night["holdings"] = [
        {"customer": "c", "polygons": [box(left, -far, left + far, far)],
         "image": {"scene": date, "date": date, "resolution_m": 1, "license": "internal"}}
        for left, date in [(-far, "2025-01-01"), (0, "2026-01-02")]
    ]
    cells = price("vast refresh", night)["bills"][0]["cells"]
    assert (cells["billed"], cells["already_owned"]) == (10**15, 10**15)


if __name__ == "__main__":
    main()
