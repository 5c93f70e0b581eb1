# Shoppers at the Yogurt Shelf
A library, written in Stet and called from Go, that runs a chilled shelf through deliveries, expiry and choosy shoppers.
