stet 55 sha384:26ddffcae810c9e652173bd82c143449b901fbec22662ef3d37be99e9c436ea6b13803723d2f2c6d0cbd96cded67af8a

// All that this program may access. If its code needs more, stet check says what to add.
limits src/main.stet
  may listen on ($HOST or 127.0.0.1):($PORT or 8080)
  may connect to $IDENTITY_URL, $FORM_URL, $UPLOAD_URL
  may read $--config, $BACKUP_SENT
  may edit ($DATA or data)
  nobody may use saved_state.Tx.skip_proof
  only src/rounds may use src/room.Room.tick
  only src/rounds may use src/room.Room.admit
  only src/rounds may use src/health.Health.record_progress
  only src/tickets may use src/gateway.Silence.reset
  only src/memory may use src/room.Room.set_memory_limit
  only src/operator may use src/room.Room.set_limit
  only src/operator may use src/room.Room.set_draining
  only src/operator may use src/room.Room.forget_finishers
