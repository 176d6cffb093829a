import ./samples { neds_shed }

expect Proof.of([]) is none
expect Proof.of([neds_shed]) is not none
