Should cars be banned from the city centre?
Should voting be compulsory?
Should schools stop setting homework?
Should we build new nuclear power stations?
Should zoos be closed?
