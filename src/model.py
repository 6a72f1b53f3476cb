"""The Python side of model.stet: logistic regression, fitted by Newton's method."""
from __future__ import annotations

import math
from array import array
from operator import mul

from stet import Example, Summary

HOURS_PER_YEAR = 8766

# Pulls the weights toward zero, so that they stay finite when the failures are easy to tell apart.
PENALTY = 1.0

# Training ends when another step would lower the loss by less than this share of it.
TOLERANCE = 1e-10
MAX_STEPS = 100


class Model:
    def __init__(self, weights: list[float]):
        self.weights = weights

    @staticmethod
    def train(examples: list[Example]) -> Model:
        columns = [array("d") for _ in features(examples[0].summary)]
        for example in examples:
            for column, value in zip(columns, features(example.summary)):
                column.append(value)
        return Model(fit(columns, [example.failed_soon for example in examples]))

    def score(self, summary: Summary) -> float:
        return sigmoid(dot(self.weights, features(summary)))


def features(summary: Summary) -> tuple[float, ...]:
    """The first is the intercept. The rest grow like logarithms, so no wild reading dominates."""
    return (
        1.0,
        math.log1p(summary.reallocated_sectors),
        math.log1p(summary.newly_reallocated_sectors),
        math.log1p(summary.peak_pending_sectors),
        math.log1p(summary.power_on_hours / HOURS_PER_YEAR),
        math.asinh((summary.median_temperature - 35) / 10),
    )


def fit(columns: list[array], labels: list[bool]) -> list[float]:
    """Returns the weights with the least penalized log loss. Each column is one feature."""
    others = len(columns) - 1
    penalties = [0.0] + [PENALTY] * others

    def evaluate(weights):
        log_odds = [dot(weights, row) for row in zip(*columns)]
        misfit = math.fsum(softplus(-z if label else z) for z, label in zip(log_odds, labels))
        return log_odds, misfit + dot(penalties, [weight**2 for weight in weights]) / 2

    failures = sum(labels)
    weights = [math.log(failures / (len(labels) - failures))] + [0.0] * others
    log_odds, loss = evaluate(weights)
    for _ in range(MAX_STEPS):
        gradient, hessian = derivatives(columns, labels, log_odds)
        for i, penalty in enumerate(penalties):
            gradient[i] += penalty * weights[i]
            hessian[i][i] += penalty

        step = solve(hessian, gradient)
        if dot(step, gradient) / 2 < TOLERANCE * loss:
            return weights

        # A full step can overshoot when failures are rare, so halve it until it does no harm.
        while True:
            new_weights = [weight - change for weight, change in zip(weights, step)]
            log_odds, new_loss = evaluate(new_weights)
            if new_loss <= loss:
                break
            step = [change / 2 for change in step]
        weights, loss = new_weights, new_loss

    raise ArithmeticError(f"training didn't settle in {MAX_STEPS} steps")


def derivatives(columns, labels, log_odds):
    """Returns the gradient and the Hessian of the log loss, without the penalty."""
    chances = [sigmoid(z) for z in log_odds]
    errors = [chance - label for chance, label in zip(chances, labels)]
    variances = [chance * (1 - chance) for chance in chances]

    hessian = [[0.0] * len(columns) for _ in columns]
    for i, column in enumerate(columns):
        weighted = list(map(mul, variances, column))
        for j in range(i + 1):
            hessian[i][j] = hessian[j][i] = dot(weighted, columns[j])
    return [dot(errors, column) for column in columns], hessian


def solve(matrix, vector):
    """Gauss-Jordan elimination. The matrix is positive definite, so it needs no pivoting."""
    rows = [[*row, value] for row, value in zip(matrix, vector)]
    for i, pivot_row in enumerate(rows):
        for row in rows:
            if row is not pivot_row:
                factor = row[i] / pivot_row[i]
                row[:] = [value - factor * pivot for value, pivot in zip(row, pivot_row)]
    return [row[-1] / row[i] for i, row in enumerate(rows)]


def dot(xs, ys) -> float:
    return sum(map(mul, xs, ys))


def sigmoid(z: float) -> float:
    """1 / (1 + e^-z), without overflow."""
    small = math.exp(-abs(z))
    return (1.0 if z >= 0 else small) / (1 + small)


def softplus(z: float) -> float:
    """log(1 + e^z), without overflow."""
    return max(z, 0.0) + math.log1p(math.exp(-abs(z)))
