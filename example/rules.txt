# A home is repainted after its tenant has left. homes.csv may give one home its own time.
repaint days: 14

# A tenant who moves has both homes for this long.
moving days: 5

# Nobody is asked to move sooner than this after the offer.
notice days: 21

# An offer's letter asks for an answer within this many days. Leave it out for no date.
answer days: 7

# Leases begin on these days of the month. Leave the line out to allow any day.
move in on: 1, 15

# The most people that a home may have for each of its rooms. Leave it out for no limit.
people per room: 2

# Who goes first, from the top. Among equals, it's whoever has been on the list longest.
priority: group urgent
priority: group children, from 4 rooms
priority: tenants of the estate
priority: tenants
