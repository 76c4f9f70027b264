stet 55 sha384:26ddffcae810c9e652173bd82c143449b901fbec22662ef3d37be99e9c436ea6b13803723d2f2c6d0cbd96cded67af8a

// All that this program may access. It uses no hosts or other programs.
limits src/main.stet
  may read $--site
  // A faulty replica can't get another's key, or issue orders.
  only src/simulation may use src/signatures.issue_key
  only src/simulation may use src/orders.Issuer.issue
