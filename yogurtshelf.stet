// Runs a chilled shelf through deliveries, expiry and choosy shoppers.

pub module
