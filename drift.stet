// Circulates invented library copies through loans, reservations and van runs.
