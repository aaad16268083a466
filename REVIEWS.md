# Reviews

## 2027-01-06, at 88dec13
No bug was found.

### What was tried
All of it went through a separate program that imports the package.
- About 86,000 drawn batches, with tangled acronyms, odd letters, custom styles, pins, reserved words, ignored case and limits of 30 to 40. They matched a model of the five steps, which used the real converter and left out numbers written in letters. Every identifier was usable, distinct and short enough. Answers held when a batch was reversed, given back, or pinned and then grown. Nothing panicked.
- About 79,000 of Unicode's characters, each in a name that's over the limit, in three styles.
- 180,000 names built from known words and 52 real acronyms, converted to each built-in style and back. They differed only where README.md or NOTES.md allows it, or where a name has two readings, as `HTTPS3` does. Drawn accent marks moved no break, and drawn batches had exactly the right collisions.
- Batches of 100,000 entries that need shortening. They took 3 to 25 s, about four times as long as 25,000 did. The slowest had names of 300 bytes. Three names of 4 MB took 5 s.

### For the owner to decide
Each of these follows the rules as they're written, but could hurt a user. The worst is first. All are in snake case unless they say otherwise.
1. **A shortened identifier can lose the heading's own number and gain another, so it seems to name a different column.** Nothing warns of it. Should the filler come before such a number, as it does in `line1Field2`? This bears on the first open question in NOTES.md. With a limit of 30:
   - `Primary Billing Address Line 1` twice gives `primary_billing_address_line_1` and `primary_billing_address_line_2`.
   - In a batch of that heading's lines 1 to 12, line 11 is `primary_billing_address_10` and line 12 is `primary_billing_address_11`.
   - In a batch of `Estimated Delivery Date of Box 1` to `12`, box 2 is `estimated_delivery_date_of_5` and box 10 is `estimated_delivery_date_of_2`.
2. **A numbered question in a script with no spaces loses all of its text,** since the question is one word and isn't the first. With a limit of 63, `1. 今回のご宿泊における客室の清潔さについてお聞かせください` is `field_1`. With `①` in place of `1. `, it's just `field`. Should such a word lose characters, as a first word does?
3. **Names that look the same aren't reported, and get identifiers that look the same.** `café` with a precomposed `é` and `café` with a separate mark have no collision, and neither gets a number. A target that normalizes names, as Python does, would take them as one. Should they count as the same?
4. **A cut can leave a different letter where text has separate marks or parts.** With a limit of 30, `고객만족도조사결과` written in separate Korean letters becomes `고객만조`, whose last syllable isn't the name's. The ticket asks for this with accents. Is it wanted here too?
5. **An acronym isn't found if just its first letter was lowered,** as other tools write it in camel case. With `OAuth` and `GraphQL` listed, `oAuthToken` is `o_auth_token` and `graphQLClient` is `graph_ql_client`. Should that form be recognized?
6. **An acronym is found across an apostrophe.** With `ID` listed, `I'd recommend this hotel` in title case is `ID Recommend This Hotel`. Should it be?
