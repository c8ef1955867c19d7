# Blending cassava flour lots

A cooperative's HTTP service, on Postgres, that finds single lots or small blends of cassava flour that meet a buyer's limits. SPEC.md has the brief.
