import ./samples { all_parties }

expect all_parties.map(party => party.design.invitation.size).max() == invitation_columns
