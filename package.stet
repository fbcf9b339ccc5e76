stet 55 sha384:26ddffcae810c9e652173bd82c143449b901fbec22662ef3d37be99e9c436ea6b13803723d2f2c6d0cbd96cded67af8a

// All that this program may access. The config file chooses which programs it runs.
limits src/main.stet
  may read $--config, /proc
  // That's the exits file and SOCKET.lock. A limit has no way to name a file beside an option's.
  may edit anything
  may listen on $--socket, /run/supervisor.sock
  may connect to $--socket, /run/supervisor.sock
  may run anything
  only src/process may use exec.any_command, exec.any_environment, exec.any_privileges
  only src/group may use ProcessControl.signal
  only src/exits, src/main may use files except files.read
