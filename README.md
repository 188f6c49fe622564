# Apartment Heating Statement

A library that builds each apartment's share of a building's heat bill, and a small command that
drives it. SPEC.md is the brief, and NOTES.md has the rules.
