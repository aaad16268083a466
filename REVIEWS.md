# Reviews

## 2027-01-06, at 88dec13
No bug was found.

### What was tried
All of it went through a separate program that imports the package.
- About 86,000 drawn batches, with tangled acronyms, odd letters, custom styles, pins, reserved words, ignored case and limits of 30 to 40. They matched a model of the five steps, which used the real converter and left out numbers written in letters. Every identifier was usable, distinct and short enough. Answers held when a batch was reversed, given back, or pinned and then grown. Nothing panicked.
- About 79,000 of Unicode's characters, each in a name that's over the limit, in three styles.
- 180,000 names built from known words and 52 real acronyms, converted to each built-in style and back. They differed only where README.md or NOTES.md allows it, or where a name has two readings, as `HTTPS3` does. Drawn accent marks moved no break, and drawn batches had exactly the right collisions.
- Batches of 100,000 entries that need shortening. They took 3 to 25 s, about four times as long as 25,000 did. The slowest had names of 300 bytes. Three names of 4 MB took 5 s.

### For the owner to decide
Each of these follows the rules as they're written, but could hurt a user. The worst is first. All are in snake case unless they say otherwise.
1. **A shortened identifier can lose the heading's own number and gain another, so it seems to name a different column.** Nothing warns of it. Should the filler come before such a number, as it does in `line1Field2`? This bears on the first open question in NOTES.md. With a limit of 30:
   - `Primary Billing Address Line 1` twice gives `primary_billing_address_line_1` and `primary_billing_address_line_2`.
   - In a batch of that heading's lines 1 to 12, line 11 is `primary_billing_address_10` and line 12 is `primary_billing_address_11`.
   - In a batch of `Estimated Delivery Date of Box 1` to `12`, box 2 is `estimated_delivery_date_of_5` and box 10 is `estimated_delivery_date_of_2`.
2. **A numbered question in a script with no spaces loses all of its text,** since the question is one word and isn't the first. With a limit of 63, `1. 今回のご宿泊における客室の清潔さについてお聞かせください` is `field_1`. With `①` in place of `1. `, it's just `field`. Should such a word lose characters, as a first word does?
3. **Names that look the same aren't reported, and get identifiers that look the same.** `café` with a precomposed `é` and `café` with a separate mark have no collision, and neither gets a number. A target that normalizes names, as Python does, would take them as one. Should they count as the same?
4. **A cut can leave a different letter where text has separate marks or parts.** With a limit of 30, `고객만족도조사결과` written in separate Korean letters becomes `고객만조`, whose last syllable isn't the name's. The ticket asks for this with accents. Is it wanted here too?
5. **An acronym isn't found if just its first letter was lowered,** as other tools write it in camel case. With `OAuth` and `GraphQL` listed, `oAuthToken` is `o_auth_token` and `graphQLClient` is `graph_ql_client`. Should that form be recognized?
6. **An acronym is found across an apostrophe.** With `ID` listed, `I'd recommend this hotel` in title case is `ID Recommend This Hotel`. Should it be?

## 2027-01-06, second review, at 6371eb9
Three bugs were found. In each, a listed acronym is cut in two with no warning.

### Bugs
The worst is first. All are in snake case, with just the named acronym listed, and the default digit rule unless they say otherwise.

1. **Two digit rules cut an acronym that's followed by an unlisted word in capitals.**

   | Listed | `digits` | Name | It gave | Right |
   |-|-|-|-|-|
   | `EC2` | `:with_next` | `getEC2ARN` | `get_ec_2arn` | `get_ec2_arn` |
   | `S3` | `:with_next` | `s3URL` | `s_3url` | `s3_url` |
   | `IPv6` | `:with_next` | `IPv6DNS` | `i_pv_6dns` | `ipv6_dns` |
   | `OAuth` | `:inside_word` | `OAuth2URL` | `o_auth2url` | `oauth2_url` |

   README.md and NOTES.md say that an acronym holds together whatever the digit rule says, and rule 7 says that no digit rule cuts one. The default rule gives all four right answers, and `:with_next` gives `get_ec2_arn` for `getEC2Arn`. The rule that keeps `ID` out of `IDEA` might allow `get_ec2arn`, but not a separator inside `EC2`. Small letters do it too: with `SHA256` and `:with_next`, `sha256sum` gave `sha_256sum`.

2. **An ending after an apostrophe cuts the acronym before it.**

   | Listed | Name | It gave | Right |
   |-|-|-|-|
   | `OAuth` | `OAuth'd users` | `o_authd_users` | `oauthd_users` |
   | `eBay` | `EBay's fee` | `e_bays_fee` | `ebays_fee` |
   | `iOS` | `iOS'ta` | `i_osta` | `iosta` |
   | `B2B` | `B2B'de` | `b2_bde` | `b2bde` |

   README.md says that an ending after an apostrophe moves no word break. But `words` has `OAuth` and `users` for `OAuth users`, and `O`, `Authd` and `users` for `OAuth'd users`. The last two names are ordinary Turkish, like the `ABD'nin` that an earlier ticket wanted as `abdnin`.

3. **The plural of an acronym that begins with a small letter is cut when it has a first capital,** as it must in the middle of a name in camel case.

   | Listed | Name | It gave | Right |
   |-|-|-|-|
   | `eSIM` | `listESIMs` | `list_esi_ms` | `list_esims` |
   | `iPhone` | `myIPhones` | `my_i_phones` | `my_iphones` |

   README.md says that a listed acronym's plural holds together, and NOTES.md says that an acronym is recognized with a first capital. `listESIM` does give `list_esim`, and `list_eSIMs` gives `list_esims`.

### What was tried
All of it went through a separate program that added the package by `stet add`. Only the first item found a bug.
- Names written by hand, with acronyms beside unlisted words, plurals and apostrophes, under each digit rule.
- 20,000 drawn names with 33 real acronyms, in each built-in style and digit rule. Shuffling or repeating the list, or adding an unused acronym, changed no answer. With a separator, nor did further words change the earlier ones.
- 60,000 such names in five styles with a separator. No conversion cut an acronym that `words` had found.
- 4,000 drawn batches with separators of 24 to 33 bytes, to reach the numbers in Latin and Hebrew letters that the last review's model left out. Rules 9 to 13 held, with no pins.
- 81,000 acronyms, 100,000 names in one collision, 500,000 marks on a letter, 50,000 pins, and 100,000 long names in Japanese, hexadecimal or digits. None took over 15 s, and time grew in step with size. Each call pays for all of a namer's pins, so 5,000 batches of one name took 15 s with 50,000 pins.

### For the owner to decide
An owner could have wanted each of these, but they could hurt a user. The worst is first.
1. **Micrograms come to look like milligrams.** In title case, `Dose (µg)` is `Dose Μg`, with a Greek capital, and `Dose (mg)` is `Dose Mg`. They have no collision. Camel and upper snake case do the same. Should `µ` be a sign, as `º` is?
2. **A number can come to read as another.** In camel case, the batch `Dose 1.5 mg`, `Dose 15 mg` gets `dose15Mg` and `dose15Mg2`, so `dose15Mg` is the smaller dose. Should a name whose numbers didn't run together be served first?
3. **A plural can be spelled as a different acronym.** With `GP` and `GPS` listed, `Number of GPs` in title case is `Number Of GPS`. Listing `GPs` too is refused. Should README.md warn of this?
4. **A small letter and an apostrophe before an acronym can hide it.** With `iPhone` listed, `l'iPhone` in snake case is `li_phone`, though with `OAuth` listed, `l'OAuth` is `l_oauth`. Should it be found?
5. **Only `'` and `’` are apostrophes.** In snake case, `CEO‘s Name` is `ceo_s_name` and `CEO´s` is `ceo_s`, while `CEOʼs Name` keeps its `ʼ`. So headings that look alike get different names. Should any of these count?
