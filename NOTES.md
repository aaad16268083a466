# Notes

## Open questions
- Which styles "can't have" a stable spelling? We refuse only those whose output wouldn't read back. Styles that merely lose the word breaks, such as `flatcase`, are stable and so are accepted.
- Does the digit rule reach across a separator? We say no: `line_2` stays two words under every rule, since its author put the break there.

## What must always hold
1. Converting a name a second time changes nothing.
2. A conversion never loses, adds or reorders a letter or a digit. Only case and punctuation change.
3. What comes out is in the style that I asked for.
4. A style that has no stable spelling is refused up front, and any other converts every name.
5. If two different names in my batch come out the same, I'm told, and I get no false alarms.
6. The report of collisions doesn't depend on the order of my names.
