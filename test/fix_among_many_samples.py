#!/usr/bin/env python3
# Times f on 2,000 and on 20,000 samples. Most of the rules are a chain of labels, so that nearly
# every move of one takes the message to its pin's folder, and has to be tried on the rest.
# Varied samples are of too many kinds to follow one by one, so they time the batch.
import random
from inputs import letter, pin, write_mbox, write_rules
from on_terminal import running


def check(rule_count, message_count, time_limit, is_all_pinned, is_varied):
    links = rule_count // 4 if is_varied else rule_count * 3 // 4
    rules = ["Link 0: label l0"]
    rules += [f"Link {n}: if label is l{n - 1} then label l{n}" for n in range(1, links)]
    rules.append(f"Thief: if label is l{links - 1} and subject contains invoice then file News")
    for n in range(rule_count - len(rules)):
        rules.append(f'Topic {n}: if subject contains "<{n}>" then file Topic{n}')

    chance = random.Random(1)
    subjects = ["Invoice"]
    for n in range(message_count - 1):
        topics = [chance.randrange(rule_count - links - 1) for _ in range(3 if is_varied else 1)]
        subjects.append(f"Invoice {n} " + "".join(f"<{topic}>" for topic in topics))
    pins = [pin("", "Invoice", "Inbox")]
    if is_all_pinned:
        pins += [pin("", subject, "News") for subject in subjects[1:]]
    write_rules(rules, pins)
    write_mbox(letter(subject) for subject in subjects)

    answer = "other pins are in the way" if is_all_pinned else "Move Link 1 above Link 0?"
    with running("rules", "mail") as (_, press):
        press("", "1 misfiled")
        assert press("f", answer) < time_limit


for is_all_pinned in [False, True]:
    for is_varied in [False, True]:
        check(60, 2_000, 1, is_all_pinned, is_varied)
        check(200, 20_000, 10, is_all_pinned, is_varied)
