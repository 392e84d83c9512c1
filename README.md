# A Group Order Arrives Short

An HTTP service on Postgres that follows one keyboard group order from the factory to its members.
SPEC.md describes it, and NOTES.md has its rules.
