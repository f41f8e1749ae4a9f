"""Writes gauge.csv, with the same made-up samples as src/works.tests."""


def start_file():
    with open("gauge.csv", "w") as file:
        file.write("tray,mold,weight_g,diameter_mm\n")


def add_samples(first, last, wear=0):
    """Sample n comes from tray 10 n, and mold 7 is heavy by `wear` grams."""
    with open("gauge.csv", "a") as file:
        for number in range(first, last + 1):
            for mold in range(1, 13):
                noise = [0.1, -0.1, 0.2, -0.2][(number + mold) % 4]
                weight = 300 + 0.5 * mold + noise + (wear if mold == 7 else 0)
                file.write(f"{10 * number},{mold},{weight:.1f},{80 + noise / 10:.2f}\n")
