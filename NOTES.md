# Notes

## Open questions about the spec
- **What is "one steady rate"?** Here it's a half-life. If heat drained by a fixed amount a day,
  nearly every entry would be worth the same time, and the chatterbox would headline.
- **Which rate?** Letters and chat run at different paces, so the rate is fitted once to the whole
  record, unless `--half-life` gives it. It's never refitted when a person is left out.
- **Over what time is cold counted?** From the record's first entry to its last, whoever is left
  out. The record says nothing of later days, so the very last entry earns no credit.

## Rules that must always hold
1. My figure is how much longer the furnace would have stood cold with my entries gone and nothing
   else changed. It's never below nothing.
2. Nobody with a smaller figure is billed above me or in bigger letters, and a tie shares its billing.
3. The biggest letters on the poster go to whoever the fire most depended on, and to nobody else.
4. No entry and no person is dropped. A line that can't be read stops the poster, and is named.
5. The order of my lines doesn't change the poster.
6. An invented crew is never passed off as real, and the furnace is always called imagined.
7. No name can break the poster's frame or send commands to my terminal.

## Other rules
