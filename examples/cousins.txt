# Letters between four made-up cousins. Ruth wrote only three times.
2025-01-04 Tom
2025-01-06 Mina
2025-01-09 Tom
2025-01-12 Tom
2025-01-15 Ife
2025-01-19 Tom
2025-01-26 Mina
2025-01-28 Tom
2025-02-02 Tom
2025-02-05 Ife
2025-03-19 Ruth: is anybody there?
2025-04-27 Tom
2025-04-28 Mina
2025-05-01 Tom
2025-05-04 Tom
2025-05-10 Ife
2025-05-11 Tom
2025-05-17 Tom
2025-05-24 Mina
2025-07-13 Ruth: a postcard
2025-08-24 Mina
2025-08-25 Tom
2025-08-29 Tom
2025-09-03 Ife
2025-09-06 Tom
2025-09-13 Tom
2025-09-14 Mina
2025-10-30 Ruth
2025-12-12 Tom
2025-12-14 Mina
2025-12-19 Tom
2025-12-24 Tom
