
2198477478 17394 21 2 5288
