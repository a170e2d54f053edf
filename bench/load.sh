#!/bin/sh
# Prints a large retailer's history of orders, to time the program on: bench/load.sh [BASKETS]
#
# There are 200,000 products with names of 20 to 45 bytes, whose sales fall off as one over their
# rank. Most baskets have 1 to 12 products, one in ten repeats one, and one in 500 has 50 to 200.
# Each product brings a companion of its own a fifth of the time.
LC_ALL=C awk -v baskets="${1:-10000000}" 'BEGIN {
  srand(1)
  products = 200000
  words = split("Rose Oud Amber Noir Vetiver Maison Parfum Intense Iris Musk Neroli Santal", word)
  for (p = 1; p <= products; p++) {
    text = ""
    while (length(text) < 40) text = text word[1 + int(rand() * words)] " "
    name[p] = substr(text, 1, 13 + int(rand() * 26)) sprintf(" %06d", p * 7919 % products)
    companion[p] = 1 + int(rand() * products)
  }

  spread = log(2 * products)
  for (basket = 0; basket < baskets; basket++) {
    size = rand() < 0.002 ? 50 + int(rand() * 151) : 1 + int(12 * rand() ^ 1.7)
    for (i = 0; i < size; i++) {
      is_brought = i > 0 && !is_brought && rand() < 0.2
      p = is_brought ? companion[p] : int(0.5 + exp(rand() * spread) / 2)
      printf "%s%s", i ? "," : "", name[p]
    }
    print rand() < 0.1 ? "," name[p] : ""
  }
}'
