expect [9767, 305, 0, -7, -9100].map(average) == ["97.67", "3.05", "0.00", "−0.07", "−91.00"]
