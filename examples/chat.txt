01/03/2024, 09:00 - Old Friends: Messages and calls are end-to-end encrypted.
01/03/2024, 09:01 - Tom added Mina
01/03/2024, 18:30 - Tom: Who can come on Saturday?
02/03/2024, 08:15 - Mina: I can.
I'll bring the beans.
03/03/2024, 19:05 - Tom: <Media omitted>
12/03/2024, 12:00 - +44 7700 900123: Is anybody there? It's Ruth, on a new phone.
20/03/2024, 20:00 - Tom: Sorry, I've been away.
21/03/2024, 07:45 - Mina: So have I.
22/03/2024, 10:00 - Tom: Next Saturday, then?
