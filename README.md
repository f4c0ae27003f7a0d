# Fewest Radio Wakeups

A UDP broker that gathers a wearable's subscriptions into as few transmissions as their delay limits allow.
