# Notes

## Open questions about the spec
- **Which rule wins when two file one message?** The spec lists filing and stopping as separate
  actions, so filing doesn't stop anything. The first rule to file a message keeps it, and later
  rules may still label it.
- **Does a rule fire if it matches a message that's already filed?** Only if it also labels or
  stops. A rule that only files has then been intercepted, and may be reported as unused.
- **Should pins outlast a run?** The spec saves only the order, so they don't.

## Rules that must always hold
1. A rule sees only the labels that were added before its turn.
2. A nested rule only gets messages that passed the tests it's nested under, and nothing happens to
   a message after a rule has stopped it.
3. A pinned message never changes folder unless I confirm that move.
4. The routes that I see are those of the order that I see.
5. Reordering and saving never lose, repeat or reword a rule.
6. A rule is called unused exactly when it fires on no sample, and the rules that are blamed are
   the ones that intercepted its messages.
