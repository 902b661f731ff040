{"id": "066487af3455485d6f569f4a2e07cd13", "stage": "awaiting_secret", "closes_from": "2027-01-08T04:49:47.081Z", "method": 3, "plan": {"title": "b", "deadline": "2027-01-08T04:49:46.068999Z", "nearby_meters": 1000, "schedules": 20, "limits": {"size_gap": 10.0, "poverty_gap": 5.0, "phone_gap": 5.0}, "counties": [{"code": "siaya", "capacities": [3, 3]}], "audit_seconds": 1, "min_kept": 1, "fallbacks": []}, "coordinator_commitment": "3e23e8160039594a33894f6564e1b1348bbd7a0088d42c4acb73eeaed59c009d", "service_commitment": "ca978112ca1bbdcafac231b39a23dc4da786eff8147c4e72b9807785afee48bb", "villages": {"siaya": [{"code": "a1", "seal": "b2a385730595b1ba6b06549cd02c777d2c383f1db4add6b2865e70741206a292"}, {"code": "b1", "seal": "1b750eca7f2111f8b9ddf9135acb174922c27303dbc570e293f163cecb25fb46"}, {"code": "c1", "seal": "1fe8fc388a2db5b5755438ddc8febbb2dd1e75ac980e93e3c036a64a913e5254"}, {"code": "d1", "seal": "ff81be9f611b113de833eed0e2a6c0f70b0212e2143329e3c2880113d0a80df9"}, {"code": "e1", "seal": "77de93c9e70c209d09ea785b92333914416616a7352514cc15c2010b31a5f45b"}, {"code": "kogelo-2", "seal": "d27ab087f54776446db662cffde7c08694060ded0f666cd10e25f23281b7853f"}]}, "draws": {"siaya": {"status": "pending"}}}
{"id": "066487af3455485d6f569f4a2e07cd13", "stage": "closed", "closes_from": "2027-01-08T04:49:47.081Z", "method": 3, "plan": {"title": "b", "deadline": "2027-01-08T04:49:46.068999Z", "nearby_meters": 1000, "schedules": 20, "limits": {"size_gap": 10.0, "poverty_gap": 5.0, "phone_gap": 5.0}, "counties": [{"code": "siaya", "capacities": [3, 3]}], "audit_seconds": 1, "min_kept": 1, "fallbacks": []}, "coordinator_commitment": "3e23e8160039594a33894f6564e1b1348bbd7a0088d42c4acb73eeaed59c009d", "service_commitment": "ca978112ca1bbdcafac231b39a23dc4da786eff8147c4e72b9807785afee48bb", "revealed": {"service_secret": "a", "coordinator_secret": "b", "seed": "[REDACTED]"}, "villages": {"siaya": [{"code": "a1", "seal": "b2a385730595b1ba6b06549cd02c777d2c383f1db4add6b2865e70741206a292", "profile": {"name": "Ng'iya", "latitude": 0.0, "longitude": 34.0, "households": 100, "poor_households": 30, "phone_households": 70}, "salt": "aa6c9be4146e438843651270da45379d616f520cb935051be6b56bddbb22d23d"}, {"code": "b1", "seal": "1b750eca7f2111f8b9ddf9135acb174922c27303dbc570e293f163cecb25fb46", "profile": {"name": "Nyang'oma Kogelo", "latitude": 0.0, "longitude": 34.1, "households": 100, "poor_households": 30, "phone_households": 70}, "salt": "b622570effae6dc0e5ef2e6f6965eeb5b1d5f247986e9b9856dfafa42564a2c6"}, {"code": "c1", "seal": "1fe8fc388a2db5b5755438ddc8febbb2dd1e75ac980e93e3c036a64a913e5254", "profile": {"name": "Bar Olengo", "latitude": 0.0, "longitude": 34.2, "households": 100, "poor_households": 30, "phone_households": 70}, "salt": "e02fefc91bdadfbd22797c8ecb5072fcb7e57d4edeade688b9c97c55f638e69d"}, {"code": "d1", "seal": "ff81be9f611b113de833eed0e2a6c0f70b0212e2143329e3c2880113d0a80df9", "profile": {"name": "M\u0169thiga", "latitude": 0.0, "longitude": 34.3, "households": 100, "poor_households": 30, "phone_households": 70}, "salt": "45b159610483f47d62c01dbcdce5dee3d923c7b90de116f9a3cfe2afbfb86ea8"}, {"code": "e1", "seal": "77de93c9e70c209d09ea785b92333914416616a7352514cc15c2010b31a5f45b", "profile": {"name": "KOGELO EAST", "latitude": 0.0, "longitude": 34.4, "households": 100, "poor_households": 30, "phone_households": 70}, "salt": "828ad6a7384c45831b73efb508c600ebf8dea2b58210db46ce2c0bbb4cca6570"}, {"code": "kogelo-2", "seal": "d27ab087f54776446db662cffde7c08694060ded0f666cd10e25f23281b7853f", "profile": {"name": "Bar Olengo", "latitude": 0.0, "longitude": 34.5, "households": 100, "poor_households": 30, "phone_households": 70}, "salt": "3b92260b2cb494b5976b269d65da276c861aa787e78cd8f23a3b15025dd1cc4e"}]}, "draws": {"siaya": {"status": "drawn", "tier": 0, "tries": [{"tier": 0, "order": "largest_first", "largest_group": 1, "kept": 20, "discarded": {"no_room": 0, "empty_wave": 0, "size_gap": 0, "poverty_gap": 0, "phone_gap": 0}}], "schedules_kept": 20, "chosen_schedule": 15, "waves": [{"wave": 1, "villages": 3, "households": 300, "poor_households": 90, "phone_households": 210}, {"wave": 2, "villages": 3, "households": 300, "poor_households": 90, "phone_households": 210}], "villages": [{"code": "a1", "group": "a1", "wave": 1, "times_first": 11, "chance_first": 0.55}, {"code": "b1", "group": "b1", "wave": 1, "times_first": 11, "chance_first": 0.55}, {"code": "c1", "group": "c1", "wave": 2, "times_first": 9, "chance_first": 0.45}, {"code": "d1", "group": "d1", "wave": 1, "times_first": 11, "chance_first": 0.55}, {"code": "e1", "group": "e1", "wave": 2, "times_first": 8, "chance_first": 0.4}, {"code": "kogelo-2", "group": "kogelo-2", "wave": 2, "times_first": 10, "chance_first": 0.5}]}}}
