# Screening Questions Asked Once

An HTTP service where employers build application forms from shared facts, and an applicant's
earlier answers settle any new questions that they imply. SPEC.md is the brief.
