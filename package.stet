stet 55 sha384:26ddffcae810c9e652173bd82c143449b901fbec22662ef3d37be99e9c436ea6b13803723d2f2c6d0cbd96cded67af8a

// All that this program may access. If its code needs more, stet check says what to add.
limits src/main.stet
  may listen on ($HOST or 127.0.0.1):($PORT or 8080)
  may read $BACKUP_SENT
  // `including` lets an operator link a subfolder to another disk, which they name in MORE_DATA.
  may edit ($DATA or data) including $MORE_DATA
  // A change that called this would be left out of the proofs in `State.rules`.
  nobody may use saved_state.Tx.skip_proof
  // This would open an application without a reader, and any route can search an index.
  nobody may use private_rows.Private.read_for_index
  // These would make an account without the join key.
  nobody may use members.sign_up, members.sign_up_and_log_in, members.add_account
  nobody may use members.sign_up_with_identity, members.sign_up_as_guest, server/password_reset
  only src/main may use members.add_admin_from_env, members.add_admin_from_env_with
  // These would let someone act on an account that they don't outrank, or take one over.
  nobody may use members.allowed_by_app, members.set_role, members.set_password
  nobody may use saved_state.Tx.act_for
